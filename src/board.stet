// What an issue's board shows.
import server/backend { User }
import ../share/terms { Span, Standing }
import ./account
import ./article
import ./issue { Issue, IssueDetails }
import ./numbering
import ./state { State }

pub type ArticleDetails = article.ArticleDetails
pub type Allotment = issue.Allotment
pub type Report = article.Report

// An article's place in the running order. Its `span` is provisional until it's released.
pub data Entry {
  key id: Text,
  details: ArticleDetails,
  report: Report,
  editor: Text?,
  span: Span,
  standing: Standing,
  may_report: Bool,
}

// An article that moving the blocker would free, and the pages that it would then get.
pub data Freed { key id: Text, span: Span }

// What would come of moving the blocker to the end. `next_blocker_id` is where numbering would then
// stop, unless that's at the same article.
pub data MovePreview { blocker_id: Text, freed: List<Freed>, next_blocker_id: Text? }

// The articles behind the blocker whose counts are firm are `waiting`, and some are `finished` too.
pub data HoldUp { blocker: Entry, waiting: Int, finished: Int, if_moved: MovePreview }

pub data Board {
  key id: Text,
  name: Text,
  details: IssueDetails,
  entries: List<Entry>,
  releasable: List<Allotment>,
  hold_up: HoldUp?,
  is_complete: Bool,
  may_manage: Bool,
}

export query get(user: User, db: State, issue_id: Text) -> Board {
  describe(db, user, issue_id, db.issue(user, issue_id))
}

// The boards of the issues that still have pages to release.
export query in_production(user: User, db: State) -> List<Board> {
  db.all_issues(user)
    .filter(((_, saved)) => not saved.is_complete())
    .map(((id, saved)) => describe(db, user, id, saved))
}

// The running order as it would be with the blocker at the end. Nothing is saved.
export query if_blocker_moved(user: User, db: State, issue_id: Text) -> List<Entry> {
  var imagined = db.issue(user, issue_id)
  imagined.move_blocker_to_end()
  entries(db, user, imagined)
}

fn describe(db: State, user: User, id: Str, saved: Issue) -> Board {
  listed = entries(db, user, saved)
  Board {
    id,
    name: saved.details.name(),
    details: saved.details,
    hold_up: hold_up(saved, listed),
    entries: listed,
    releasable: saved.releasable(),
    is_complete: saved.is_complete(),
    may_manage: state.may_manage(user.role),
  }
}

pub fn entries(db: State, user: User, saved: Issue) -> List<Entry> {
  spans = saved.spans()
  var listed = List<Entry>()
  for position, it in saved.articles {
    listed.push(Entry {
      id: it.id,
      details: it.details,
      report: it.report,
      editor: it.details.editor_id.map(id => account.name_of(db, id)),
      span: spans[position],
      standing: standing(saved, position),
      may_report: state.may_report(user.id, user.role, it),
    })
  }

  listed
}

fn standing(saved: Issue, position: Size) -> Standing {
  require position < saved.articles.size
  spec is_firm = saved.articles[position].report.is_firm
  spec is_clear_ahead = every i in 0..position { saved.articles[i].report.is_firm }
  claim (result is :released) == (position < saved.released.size)
  claim (result is :released | :ready) == (is_firm and is_clear_ahead)
  claim (result is :blocking) == (not is_firm and is_clear_ahead)
  claim (result is :waiting) == (is_firm and not is_clear_ahead)

  reach = numbering.reach(saved.articles)
  if saved.is_released(position) { return :released }
  if position < reach { return :ready }
  if position == reach { return :blocking }
  if saved.articles[position].is_firm() { :waiting } else { :estimated }
}

fn hold_up(saved: Issue, listed: [Entry]) -> HoldUp? {
  waiting = numbering.waiting(saved.articles)
  HoldUp {
    blocker: listed[try saved.blocker()],
    waiting: waiting.size,
    finished: waiting.count(it => it.is_finished()),
    if_moved: try move_preview(saved),
  }
}

pub fn move_preview(saved: Issue) -> MovePreview? {
  position = try saved.blocker()
  freed = saved.freed_by_moving_blocker()
  spans = numbering.spans(saved.spans()[position].first, freed)
  MovePreview {
    blocker_id: saved.articles[position].id,
    freed: List.filled_by(freed.size, i => Freed { id: freed[i].id, span: spans[i] }),
    next_blocker_id: saved.articles.get(position + 1 + freed.size)?.id,
  }
}
