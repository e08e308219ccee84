// Sending a volume's blocker to the end of the next issue, after a preview.
part proofs/hold_over

import calls { Seen }
import server/backend { Tx, User }
import ./articles { ShownArticle }
import ./board { Freed }
import ./numbering
import ./state { State }
import ./volume_numbering
import ./volumes { Placed, Volume }

// What would come of holding the blocker over. It frees articles in its own issue, and then in the
// target. The next to block may be the same article.
pub data HoldOverPreview {
  issue_id: Text,
  blocker_id: Text,
  blocker: ShownArticle,
  target_id: Text,
  target_name: Text,
  freed_here: List<Freed>,
  freed_in_target: List<Freed>,
  next_blocker_id: Text,
}

pub type HoldOver = possible(HoldOverPreview) | no_next_issue | only_article

// `seen` is optional because the dialog stays open while there's no preview, and decides on none
// meanwhile. Otherwise it would forget what had been shown, and could move the next blocker unseen.
export mutation send(user: User, edit db: State, edit tx: Tx, seen: Seen<HoldOverPreview?>) {
  claim if succeeds {
    seen.value is some(sent) and is_still_right(old db, sent) and is_sent(old db, db, sent)
  }

  claim if succeeds {
    seen.value is some(sent)
      and articles.is_as_shown(old db, sent.issue_id, sent.blocker_id, sent.blocker)
  }

  state.check_manages(tx)
  shown = seen.value else fail calls.invalid("There's nothing to hold over.")
  seen.check_unchanged(
    current_preview(db, user, shown.issue_id),
    message: board.preview_has_changed,
  )
  _ = articles.move_between(
    user,
    edit db,
    edit tx,
    shown.issue_id,
    shown.blocker_id,
    shown.target_id,
  )
}

// Returns what holding over would now do in an issue's volume, and fails if it isn't offered.
fn current_preview(db: State, user: User, issue_id: Str) -> HoldOverPreview {
  claim if succeeds { is_still_right(db, result) }
  claim if succeeds {
    articles.is_as_shown(db, result.issue_id, result.blocker_id, result.blocker)
  }

  (volume, _) = db.volume_of(user, issue_id)
  some(:possible(current)) = take preview(volume) else fail calls.invalid(board.preview_has_changed)
  current
}

spec fn is_still_right(db: State, shown: HoldOverPreview) -> Bool {
  opaque

  any volume: Volume { db.is_saved_as(volume) and previews(volume, shown) }
}

// Whether the blocker has left its issue and gone last in the target, and nothing else has changed.
spec fn is_sent(before: State, after: State, shown: HoldOverPreview) -> Bool {
  articles.is_transferred(before, after, shown.blocker_id, shown.issue_id, shown.target_id)
    and after.changed_only_articles(before, shown.issue_id)
    and after.changed_only_articles(before, shown.target_id)
    and after.has_first_pages_of(before)
}

// Makes the move on a copy, and reads off what came of it. Returns none if no article blocks the
// volume, or if it has a release that's out of turn.
pub fn preview(volume: Volume) -> HoldOver? {
  claim if result is some(:possible(shown)) { previews(volume, shown) }

  // It's offered whenever an article that isn't alone blocks a volume that has a next issue.
  claim if volume_numbering.is_in_turn(volume)
      and volume_numbering.blocking_issue(volume) is some(at)
      and at + 1 < volume.issues.size
      and volume.issues[at].saved.articles.size > 1 {
    result is some(:possible(_))
  }

  if not volume_numbering.is_in_turn(volume) { return none }
  at = try volume_numbering.blocking_issue(volume)
  source = volume.issues[at]
  position = try source.saved.blocker()
  if at + 1 == volume.issues.size { return :no_next_issue }
  if source.saved.articles.size == 1 { return :only_article }

  :possible(outcome(volume, with_article_held_over(volume, at, position), at, position))
}

fn outcome(volume: Volume, moved: Volume, at: Size, position: Size) -> HoldOverPreview {
  proved require is_held_over(volume, moved, at, position)
  proved require volume_numbering.blocking_issue(volume) == at
    and volume.issues[at].saved.blocker() == position
  proved require volume.issues[at].saved.articles.size > 1
  claim names(volume, at, position, result) and frees(volume, moved, at, result)

  source = volume.issues[at]
  proof earlier_issues_stay(volume, moved, at, position, at)
  (before, after) =
    (volume_numbering.reaches(volume.issues), volume_numbering.reaches(moved.issues))
  (rest, target) = (moved.issues[at], moved.issues[at + 1])
  blocker = source.saved.articles[position]
  prove not volume_numbering.is_clear(source) and not volume_numbering.is_clear(target)
  prove volume_numbering.blocking_issue(moved)
    == (if rest.saved.blocker() is none { at + 1 } else { at })
  next = if rest.saved.blocker() is some(later) {
    rest.saved.articles[later]
  } else {
    target.saved.articles[numbering.reach(target.saved.articles)]
  }

  HoldOverPreview {
    issue_id: source.id,
    blocker_id: blocker.id,
    blocker: articles.as_shown(blocker),
    target_id: target.id,
    target_name: target.saved.details.name(),
    freed_here: freed_in(rest, before[at], after[at]),
    freed_in_target: freed_in(target, 0, after[at + 1]),
    next_blocker_id: next.id,
  }
}

fn with_article_held_over(volume: Volume, at: Size, position: Size) -> Volume {
  require at + 1 < volume.issues.size and position < volume.issues[at].saved.articles.size
  claim is_held_over(volume, result, at, position)

  var listed = volume.issues.map(it => (it.id, it.saved))
  blocker = listed[at].1.remove(position) catch _ { panic("a blocker isn't released") }
  listed[at + 1].1.append(blocker)
  Volume(volume.first_page, listed)
}

fn freed_in(placed: Placed, from: Size, to: Size) -> List<Freed> {
  require from <= to <= placed.spans.size
  claim lists_freed(placed, from, to, result)

  List.filled_by(to - from, i => Freed {
    id: placed.saved.articles[from + i].id,
    span: placed.spans[from + i],
  })
}
