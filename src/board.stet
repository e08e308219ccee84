// What an issue's board shows.
part proofs/board

import server/backend { User }
import ../share/terms { Hold, Span, Standing }
import ./account
import ./article { ArticleDetails, Report }
import ./issue { Issue }
import ./issue_details { Allotment, IssueDetails }
import ./numbering
import ./state { State }
import ./volumes { Placed, Volume }

// An article's place in the running order. Its `span` is provisional until it's released.
pub data Entry {
  key id: Text,
  details: ArticleDetails,
  report: Report,
  editor: Text?,
  span: Span,
  standing: Standing,
  may_report: Bool,
}

// An article that moving the blocker would free, and the pages that it would then get.
pub data Freed { key id: Text, span: Span }

// What would come of moving the blocker to the end. `next_blocker_id` is where numbering would then
// stop, unless that's at the same article.
pub data MovePreview { blocker_id: Text, freed: List<Freed>, next_blocker_id: Text? }

// The refusal of either move of a blocker, to the end or to the next issue.
pub const preview_has_changed = "This preview has changed since you saw it, so nothing was moved."

// The articles behind the blocker whose counts are firm are `waiting`, and some are `finished` too.
pub data HoldUp { blocker: Entry, waiting: Int, finished: Int, if_moved: MovePreview }

// While the rest of its volume has a `hold` on an issue, nothing in it is `releasable`. `closes`
// names the issue that its first release would close.
pub data Board {
  key id: Text,
  name: Text,
  details: IssueDetails,
  first_page: Size,
  is_lowest: Bool,
  entries: List<Entry>,
  releasable: List<Allotment>,
  hold: Hold?,
  closes: Text?,
  why_closed: Text?,
  hold_up: HoldUp?,
  is_complete: Bool,
  may_manage: Bool,
}

export query get(user: User, db: State, issue_id: Text) -> Board {
  claim if succeeds {
    db.volume_of(user, issue_id) is (shown, at) and result == describe(db, user, shown, at)
  }

  (volume, at) = db.volume_of(user, issue_id)
  describe(db, user, volume, at)
}

// The boards of the issues that still have pages to release.
export query in_production(user: User, db: State) -> List<Board> {
  var boards = List<Board>()
  for volume in db.all_volumes(user) {
    for at, placed in volume.issues {
      if not placed.saved.is_complete() { boards.push(describe(db, user, volume, at)) }
    }
  }

  boards
}

pub data RemovedArticle { key id: Text, code: Text, title: Text, pages: Int }

// This isn't part of a Board, since the screens that show many of those don't need it.
export query removed(user: User, db: State, issue_id: Text) -> List<RemovedArticle> {
  db.removals_from(user, issue_id).map(it => RemovedArticle {
    id: it.article.id,
    code: it.article.details.code,
    title: it.article.details.title,
    pages: it.article.report.pages,
  })
}

// The running order as it would be with the blocker at the end. Nothing is saved.
export query if_blocker_moved(user: User, db: State, issue_id: Text) -> List<Entry> {
  (volume, at) = db.volume_of(user, issue_id)
  var moved = copy volume.issues[at].saved
  moved.move_blocker_to_end()
  imagined = Placed(issue_id, moved, volume.issues[at].first_page)
  entries(db, user, volume, imagined)
}

pub fn describe(db: State, user: User, volume: Volume, at: Size) -> Board {
  require at < volume.issues.size
  proved require db.is_saved_as(volume)
  spec shown = volume.issues[at]
  spec rows = result.entries
  claim result.first_page == shown.first_page and lists(shown, result.hold is not none, rows)

  // Nothing is offered until it's the issue's turn, and after that only an overlap holds it.
  claim (result.hold is none | some(:overlap(_)))
    == (shown.saved.has_release()
      or (db.is_turn_of(shown.saved.details, shown.first_page) and shown.first_page <= 999_999))
  claim if result.hold is not none { result.releasable.is_empty() }

  // It's shown as closed just if putting an article back would be refused for that.
  claim (result.why_closed is not none) == db.is_closed(shown.saved.details)

  // The figures at the top of the board agree with the rows below them.
  claim if result.hold_up is some(found) {
    found.blocker.standing is :blocking
      and rows.has(found.blocker)
      and found.waiting == rows.count(it => it.standing is :waiting)
      and found.finished
        == rows.count(it => it.standing is :waiting and it.report.stage is :finished)
      and found.if_moved == move_preview(shown)
  } else {
    every row in rows { row.report.is_firm }
  }

  // A release's preview shows the rows that are ready, and sends back `releasable`.
  spec start = shown.saved.released.size
  claim every i, row in rows {
    (row.standing is :ready) == (start <= i < start + result.releasable.size)
  }

  claim every i, line in result.releasable {
    line.id == rows[start + i].id
      and line.code == rows[start + i].details.code
      and line.span == rows[start + i].span
      and line.count_revision == shown.saved.articles[start + i].count_revision
  }

  placed = volume.issues[at]
  saved = placed.saved
  hold = volume.hold_on(placed)
  proof state.turn_comes_in_order(db, volume, at)
  listed = entries_with_hold(db, user, placed, hold)
  proof waiting_rows_add_up(placed, hold is not none, listed)
  Board {
    id: placed.id,
    name: saved.details.name(),
    details: saved.details,
    first_page: placed.first_page,
    is_lowest: at == 0,
    hold_up: hold_up(placed, listed),
    entries: listed,
    releasable: if hold is none { placed.releasable() } else { [] },
    hold,
    closes: volume.would_close(saved),
    why_closed: volume.why_closed(saved.details),
    is_complete: saved.is_complete(),
    may_manage: state.may_manage(user.role),
  }
}

// Whether `rows` are the issue's articles in order, each with the right pages and standing.
pub spec fn lists(placed: Placed, is_on_hold: Bool, rows: [Entry]) -> Bool {
  saved = placed.saved
  rows.size == saved.articles.size and every i, row in rows {
    row.id == saved.articles[i].id
      and row.details == saved.articles[i].details
      and row.report == saved.articles[i].report
      and row.standing == standing(saved, is_on_hold, i)
      and row.span.first == (if i == 0 { placed.first_page } else { rows[i - 1].span.last + 1 })
      and row.span.last == row.span.first + row.report.pages - 1
      and (i >= saved.released.size or row.span == saved.released[i])
  }
}

pub fn entries(db: State, user: User, volume: Volume, placed: Placed) -> List<Entry> {
  claim lists(placed, volume.hold_on(placed) is not none, result)

  entries_with_hold(db, user, placed, volume.hold_on(placed))
}

// A board shows its hold too, and this saves working that out twice.
fn entries_with_hold(db: State, user: User, placed: Placed, hold: Hold?) -> List<Entry> {
  claim lists(placed, hold is not none, result)

  saved = placed.saved
  var listed = List<Entry>()
  for position, it in saved.articles {
    listed.push(Entry {
      id: it.id,
      details: it.details,
      report: it.report,
      editor: it.details.editor_id.map(id => account.name_of(db, id)),
      span: placed.spans[position],
      standing: standing(saved, hold is not none, position),
      may_report: state.may_report(user.id, user.role, it),
    })
  }

  listed
}

fn standing(saved: Issue, is_on_hold: Bool, position: Size) -> Standing {
  require position < saved.articles.size
  spec is_firm = saved.articles[position].report.is_firm
  spec is_clear_ahead = every i in 0..position { saved.articles[i].report.is_firm }
  claim (result is :released) == (position < saved.released.size)
  claim (result is :released | :ready | :held) == (is_firm and is_clear_ahead)
  claim if is_on_hold { result is not :ready } else { result is not :held }
  claim (result is :blocking) == (not is_firm and is_clear_ahead)
  claim (result is :waiting) == (is_firm and not is_clear_ahead)

  reach = numbering.reach(saved.articles)
  if saved.is_released(position) { return :released }
  if position < reach {
    return if is_on_hold { :held } else { :ready }
  }

  if position == reach { return :blocking }
  if saved.articles[position].is_firm() { :waiting } else { :estimated }
}

fn hold_up(placed: Placed, listed: [Entry]) -> HoldUp? {
  require listed.size == placed.saved.articles.size
  spec articles = placed.saved.articles
  spec position = numbering.reach(articles)
  claim (result is none) == every it in articles { it.report.is_firm }
  claim if result is some(found) {
    found.blocker == listed[position]
      and found.waiting == articles[position + 1..].count(it => it.report.is_firm)
      and found.finished == articles[position + 1..].count(it => it.report.stage is :finished)
      and found.if_moved == move_preview(placed)
  }

  waiting = numbering.waiting(placed.saved.articles)

  // A finished article is always firm, so none is lost by counting only those that wait.
  prove waiting.count(it => it.is_finished())
    == articles[position..].count(it => it.report.stage is :finished)
  HoldUp {
    blocker: listed[try placed.saved.blocker()],
    waiting: waiting.size,
    finished: waiting.count(it => it.is_finished()),
    if_moved: try move_preview(placed),
  }
}

pub fn move_preview(placed: Placed) -> MovePreview? {
  claim (result is none) == every it in placed.saved.articles { it.report.is_firm }
  claim if result is some(preview) { previews_move(placed, preview) }

  saved = placed.saved
  position = try saved.blocker()
  freed = saved.freed_by_moving_blocker()
  spans = numbering.spans(placed.spans[position].first, freed)
  MovePreview {
    blocker_id: saved.articles[position].id,
    freed: List.filled_by(freed.size, i => Freed { id: freed[i].id, span: spans[i] }),
    next_blocker_id: saved.articles.get(position + 1 + freed.size)?.id,
  }
}

// Whether `preview` has the firm articles that directly follow the blocker, numbered from where it
// starts, and then the first that isn't firm.
pub spec fn previews_move(placed: Placed, preview: MovePreview) -> Bool {
  saved = placed.saved
  start = numbering.reach(saved.articles)
  end = start + 1 + preview.freed.size
  end <= saved.articles.size
    and preview.blocker_id == saved.articles[start].id
    and preview.next_blocker_id == saved.articles.get(end)?.id
    and (end == saved.articles.size or not saved.articles[end].report.is_firm)
    and every i, freed in preview.freed {
      freed.id == saved.articles[start + 1 + i].id
        and saved.articles[start + 1 + i].report.is_firm
        and freed.span.first
          == (if i == 0 { placed.spans[start].first } else { preview.freed[i - 1].span.last + 1 })
        and freed.span.last == freed.span.first + saved.articles[start + 1 + i].report.pages - 1
    }
}
