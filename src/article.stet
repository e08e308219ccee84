// One article, as it's saved.
import time
import unicode
import ../share/terms { Kind, Stage }

// A form shows the message that follows each `where`. A Code is an ID as it's typed, or as an older
// build saved it, and `articles.plain_code` says what can be saved now.
pub type Code = Text
  where not it.is_blank() and (it.char_count() <= 30 or unicode.trim(it).char_count() <= 30),
    "Enter a manuscript ID of up to 30 characters."

pub type Title = Text
  where not it.is_blank() and it.char_count() <= 400, "Enter a title of up to 400 characters."

pub type Authors = Text where it.char_count() <= 400, "Keep the authors to 400 characters."
pub type Note = Text where it.char_count() <= 500, "Keep the note to 500 characters."
pub type PageCount = Int where 1 <= it <= 999, "Enter a whole number of pages, from 1 to 999."

// What the managing editor says about an article.
pub data ArticleDetails {
  code: Code,
  title: Title,
  authors: Authors = "",
  kind: Kind = :article,
  editor_id: Text? = none,
}

// What its production editor says. Until `is_firm`, the count is an estimate, and `firm_by` is when
// they expect to know it.
pub data Report {
  stage: Stage = :accepted,
  pages: PageCount,
  is_firm: Bool = false,
  firm_by: time.Date? = none,
  note: Note = "",
} where is_firm or stage is not :finished, "A finished article needs a firm page count."

// `count_revision` lets a release notice a count that was changed and then changed back.
pub data Article { id: Text, details: ArticleDetails, report: Report, count_revision: Int = 0 }

pub fn Article.is_firm(self) -> Bool { @report.is_firm }
pub fn Article.is_finished(self) -> Bool { @report.stage is :finished }

pub fn Report.has_same_count(self, other: Report) -> Bool {
  @pages == other.pages and @is_firm == other.is_firm
}

pub fn Article.with_report(self, report: Report) -> Article {
  claim result.id == @id and result.details == @details and result.report == report
  claim if report.pages == @report.pages and report.is_firm == @report.is_firm {
    result.count_revision == @count_revision
  } else {
    result.count_revision > @count_revision
  }

  step = if report.has_same_count(@report) { 0 } else { 1 }
  Article { ..self, report, count_revision: @count_revision + step }
}

// Whether the revision hasn't fallen since `earlier`, and has risen if the count has changed.
pub fn Article.revision_follows(self, earlier: Article) -> Bool {
  @count_revision > earlier.count_revision
    or (@count_revision == earlier.count_revision
      and @report.pages == earlier.report.pages
      and @report.is_firm == earlier.report.is_firm)
}

// This is why a release may go by revisions. If an article has the revision that its preview had,
// its count hasn't changed at any time in between, even to be changed back.
pub proof fn same_revision_means_no_change(versions: [Article]) {
  require versions.size > 0
  require every i in 1..versions.size { versions[i].revision_follows(versions[i - 1]) }

  spec previewed = versions[0]
  spec latest = versions[versions.size - 1]
  claim latest.count_revision >= previewed.count_revision
  claim if latest.count_revision == previewed.count_revision {
    every it in versions {
      it.report.pages == previewed.report.pages and it.report.is_firm == previewed.report.is_firm
    }
  }

  if versions.size > 1 { same_revision_means_no_change(versions[..versions.size - 1]) }
}
