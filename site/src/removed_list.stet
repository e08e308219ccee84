// The articles that were removed from an issue, latest first.
import ../../src/articles
import ../../src/board { Board, RemovedArticle }

pub view RemovedList(issue: Board, removed: [RemovedArticle]) {
  if removed.is_empty() { return }

  <section class="removed no-print">
    <h2>"Removed articles"</h2>
    <ul class="list">
      for article in removed {
        <li>
          <div class="grow">
            {article.title}
            <small>
              <span class="code">{article.code}</span>
              " · {article.pages.with_noun("page", "pages")}"
            </small>
          </div>
          if issue.may_manage {
            <button
              class="small"
              aria-label="Put back {article.code}"
              on.click={await Server.articles.put_back(issue.id, article.id)}
            >
              "Put back"
            </button>
          }
        </li>
      }
    </ul>
  </section>
}
