// The articles that were removed from an issue, latest first.
import ../../src/board { RemovedArticle }

pub view RemovedList(removed: [RemovedArticle]) {
  if removed.is_empty() { return }

  <section class="removed no-print">
    <h2>"Removed articles"</h2>
    <ul class="list">
      for article in removed {
        <li>
          <div class="grow">
            {article.title}
            <small>
              <span class="code">{article.code}</span>
              " · {article.pages.with_noun("page", "pages")}"
            </small>
          </div>
        </li>
      }
    </ul>
  </section>
}
