// How counts and page numbers are worded, for an article or an issue.
import ../../src/article { Report }
import ../../src/board { Board, Entry }

pub fn count_label(report: Report) -> Text {
  pages = report.pages.with_noun("page", "pages")
  if report.is_firm { "{pages}, firm" } else { "About {pages}" }
}

// Such as "3 firm articles wait, 2 of them finished".
pub fn waiting_label(firm: Int, finished: Int) -> Text {
  share = if firm > 1 {
    "{finished} of them finished"
  } else if finished == 1 {
    "finished"
  } else {
    "not finished"
  }

  "{firm.with_noun("firm article waits", "firm articles wait")}, {share}"
}

// Page numbers that rest on an estimate, or are on hold, are marked, so that nobody quotes them.
pub fn marked(pages: Str, is_provisional: Bool) -> Text {
  if is_provisional { "~{pages}" } else { pages }
}

pub fn pages_label(entry: Entry) -> Text {
  marked(entry.span.label(), entry.standing is not :released | :ready)
}

pub fn first_page_label(issue: Board) -> Text {
  marked("{issue.first_page}", issue.hold is not none)
}
