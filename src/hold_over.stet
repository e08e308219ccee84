// Sending a volume's blocker to the end of the next issue, after a preview.
import calls { Seen }
import server/backend { Tx, User }
import ./articles { ShownArticle }
import ./board { Freed }
import ./numbering
import ./state { State }
import ./volume_numbering
import ./volumes { Placed, Volume }

// What would come of holding the blocker over. It frees articles in its own issue, and then in the
// target. The next to block may be the same article.
pub data HoldOverPreview {
  issue_id: Text,
  blocker_id: Text,
  blocker: ShownArticle,
  target_id: Text,
  target_name: Text,
  freed_here: List<Freed>,
  freed_in_target: List<Freed>,
  next_blocker_id: Text,
}

pub type HoldOver = possible(HoldOverPreview) | no_next_issue | only_article

export mutation send(user: User, edit db: State, edit tx: Tx, seen: Seen<HoldOverPreview>) {
  state.check_manages(tx)
  changed = "This preview has changed since you saw it, so nothing was moved."
  (volume, _) = db.volume_of(user, seen.value.issue_id)
  some(:possible(shown)) = preview(volume) else fail calls.invalid(changed)
  seen.check_unchanged(shown, message: changed)
  articles.transfer(
    user,
    edit db,
    edit tx,
    shown.issue_id,
    shown.blocker_id,
    Seen.of(shown.blocker),
    shown.target_id,
  )
}

// Makes the move on a copy, and reads off what came of it. Returns none if no article blocks the
// volume, or if it has a release that's out of turn.
pub fn preview(volume: Volume) -> HoldOver? {
  if not volume_numbering.is_in_turn(volume) { return none }
  at = try volume_numbering.blocking_issue(volume)
  source = volume.issues[at]
  position = try source.saved.blocker()
  if at + 1 == volume.issues.size { return :no_next_issue }
  if source.saved.articles.size == 1 { return :only_article }

  moved = with_article_held_over(volume, at, position)
  (before, after) =
    (volume_numbering.reaches(volume.issues), volume_numbering.reaches(moved.issues))
  (rest, target) = (moved.issues[at], moved.issues[at + 1])
  blocker = source.saved.articles[position]
  next = if rest.saved.blocker() is some(later) {
    rest.saved.articles[later]
  } else {
    target.saved.articles[numbering.reach(target.saved.articles)]
  }

  :possible(HoldOverPreview {
    issue_id: source.id,
    blocker_id: blocker.id,
    blocker: ShownArticle { details: blocker.details, report: blocker.report },
    target_id: target.id,
    target_name: target.saved.details.name(),
    freed_here: freed_in(rest, before[at], after[at]),
    freed_in_target: freed_in(target, 0, after[at + 1]),
    next_blocker_id: next.id,
  })
}

fn with_article_held_over(volume: Volume, at: Size, position: Size) -> Volume {
  require at + 1 < volume.issues.size and position < volume.issues[at].saved.articles.size

  var listed = volume.issues.map(it => (it.id, it.saved))
  held = listed[at].1.remove(position) catch _ { panic("a blocker isn't released") }
  listed[at + 1].1.append(held)
  Volume(volume.first_page, listed)
}

fn freed_in(placed: Placed, from: Size, to: Size) -> List<Freed> {
  require from <= to <= placed.spans.size

  List.filled_by(to - from, i => Freed {
    id: placed.saved.articles[from + i].id,
    span: placed.spans[from + i],
  })
}
