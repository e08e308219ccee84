// The pieces that describe an article, wherever it's listed.
import widgets/dialog { Dialog }
import ../../share/terms { Stage, Standing }
import ../../src/articles { ShownArticle }
import ../../src/board { Board, Entry, Report }

pub view StandingBadge(standing: Standing) {
  <span class="badge standing is-{standing.name}">{standing.label}</span>
}

pub view StageMeter(stage: Stage) {
  <div class="stage">
    {stage.label}
    <span class="steps" aria-hidden="true">
      for step in Stage.all key step { <i class.done={Int(step) <= Int(stage)}></i> }
    </span>
  </div>
}

pub view ArticleHasGone(on.close) {
  <Dialog aria-label="The article has gone" on.close={on.close()}>
    <h2>"That article is no longer in this issue."</h2>
    <p>"The history says what happened to it."</p>
    <footer><button on.click={on.close()}>"Close"</button></footer>
  </Dialog>
}

pub fn count_label(report: Report) -> Text {
  pages = report.pages.with_noun("page", "pages")
  if report.is_firm { "{pages}, firm" } else { "About {pages}" }
}

// Such as "3 firm articles wait, 2 of them finished".
pub fn waiting_label(firm: Int, finished: Int) -> Text {
  share = if firm > 1 {
    "{finished} of them finished"
  } else if finished == 1 {
    "finished"
  } else {
    "not finished"
  }

  "{firm.with_noun("firm article waits", "firm articles wait")}, {share}"
}

// Page numbers that rest on an estimate, or are on hold, are marked, so that nobody quotes them.
pub fn marked(pages: Str, is_provisional: Bool) -> Text {
  if is_provisional { "~{pages}" } else { pages }
}

pub fn pages_label(entry: Entry) -> Text {
  marked(entry.span.label(), entry.standing is not :released | :ready)
}

pub fn first_page_label(issue: Board) -> Text {
  marked("{issue.first_page}", issue.hold is not none)
}

pub fn find_entry(issue: Board, id: Str) -> Entry? {
  issue.entries.first_where(entry => entry.id == id)
}

pub fn as_shown(entry: Entry) -> ShownArticle {
  ShownArticle { details: entry.details, report: entry.report }
}
