// What an issue's board shows.
import server/backend { User }
import ../share/terms { Span, Standing }
import ./account
import ./article
import ./issue { Issue, IssueDetails }
import ./numbering
import ./state { State }

pub type ArticleDetails = article.ArticleDetails
pub type Allotment = issue.Allotment
pub type Report = article.Report

// An article's place in the running order. Its `span` is provisional until it's released.
pub data Entry {
  key id: Text,
  details: ArticleDetails,
  report: Report,
  editor: Text?,
  span: Span,
  standing: Standing,
  may_report: Bool,
}

pub data Board {
  key id: Text,
  name: Text,
  details: IssueDetails,
  entries: List<Entry>,
  releasable: List<Allotment>,
  may_manage: Bool,
}

export query get(user: User, db: State, issue_id: Text) -> Board {
  describe(db, user, issue_id, db.issue(user, issue_id))
}

pub fn describe(db: State, user: User, id: Str, saved: Issue) -> Board {
  Board {
    id,
    name: saved.details.name(),
    details: saved.details,
    entries: entries(db, user, saved),
    releasable: saved.releasable(),
    may_manage: state.may_manage(user.role),
  }
}

pub fn entries(db: State, user: User, saved: Issue) -> List<Entry> {
  spans = saved.spans()
  var listed = List<Entry>()
  for position, it in saved.articles {
    listed.push(Entry {
      id: it.id,
      details: it.details,
      report: it.report,
      editor: it.details.editor_id.map(id => account.name_of(db, id)),
      span: spans[position],
      standing: standing(saved, position),
      may_report: state.may_report(user.id, user.role, it),
    })
  }

  listed
}

fn standing(saved: Issue, position: Size) -> Standing {
  require position < saved.articles.size
  spec is_firm = saved.articles[position].report.is_firm
  spec is_clear_ahead = every i in 0..position { saved.articles[i].report.is_firm }
  claim (result is :released) == (position < saved.released.size)
  claim (result is :released | :ready) == (is_firm and is_clear_ahead)
  claim (result is :blocking) == (not is_firm and is_clear_ahead)
  claim (result is :waiting) == (is_firm and not is_clear_ahead)

  reach = numbering.reach(saved.articles)
  if saved.is_released(position) { return :released }
  if position < reach { return :ready }
  if position == reach { return :blocking }
  if saved.articles[position].is_firm() { :waiting } else { :estimated }
}
