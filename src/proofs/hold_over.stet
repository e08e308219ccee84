// Proofs about holding over, which never run.
part of hold_over

import ../issue

// Whether `shown` is of the volume's blocker and its next issue, and says what the move would free.
spec fn previews(volume: Volume, shown: HoldOverPreview) -> Bool {
  volume_numbering.blocking_issue(volume) is some(at)
    and volume.issues[at].saved.blocker() is some(position)
    and names(volume, at, position, shown)
    and any moved: Volume {
      is_held_over(volume, moved, at, position) and frees(volume, moved, at, shown)
    }
}

spec fn names(volume: Volume, at: Size, position: Size, shown: HoldOverPreview) -> Bool {
  at + 1 < volume.issues.size
    and shown.issue_id == volume.issues[at].id
    and volume.issues[at].saved.articles.get(position) is some(blocker)
    and shown.blocker_id == blocker.id
    and shown.blocker.details == blocker.details
    and shown.blocker.report == blocker.report
    and shown.target_id == volume.issues[at + 1].id
}

// Whether numbering goes further in `now` than in `was` by just the articles that were `shown`, on
// the pages that were shown, and then stops at the one that was named.
pub spec fn frees(was: Volume, now: Volume, at: Int, shown: HoldOverPreview) -> Bool {
  (before, after) = (volume_numbering.reaches(was.issues), volume_numbering.reaches(now.issues))
  0 <= at
    and at + 1 < was.issues.size
    and now.issues.size == was.issues.size
    and (every i in 0..was.issues.size { i == at or i == at + 1 or after[i] == before[i] })
    and lists_freed(now.issues[at], before[at], after[at], shown.freed_here)
    and lists_freed(now.issues[at + 1], before[at + 1], after[at + 1], shown.freed_in_target)
    and volume_numbering.blocking_issue(now) is some(next)
    and now.issues[next].saved.blocker() is some(position)
    and now.issues[next].saved.articles[position].id == shown.next_blocker_id
}

spec fn lists_freed(placed: Placed, from: Int, to: Int, lines: [Freed]) -> Bool {
  0 <= from and from + lines.size == to and to <= placed.spans.size and every i, line in lines {
    line.id == placed.saved.articles[from + i].id and line.span == placed.spans[from + i]
  }
}

// Whether `now` is `was`, but for one article that has gone to the end of the next issue.
spec fn is_held_over(was: Volume, now: Volume, at: Int, position: Int) -> Bool {
  if not (0 <= at < was.issues.size - 1 and 0 <= position < was.issues[at].saved.articles.size) {
    return false
  }

  order = was.issues[at].saved.articles
  now.first_page == was.first_page
    and now.issues.size == was.issues.size
    and now.issues[at].saved.articles == issue.without(order, position)
    and now.issues[at + 1].saved.articles == was.issues[at + 1].saved.articles + [order[position]]
    and every i, it in now.issues {
      it.id == was.issues[i].id
        and it.saved.details == was.issues[i].saved.details
        and it.saved.released == was.issues[i].saved.released
        and it.saved.old_first_page == was.issues[i].saved.old_first_page
        and (i == at or i == at + 1 or it.saved.articles == was.issues[i].saved.articles)
    }
}

proof fn earlier_issues_stay(was: Volume, now: Volume, at: Size, position: Size, count: Size) {
  require is_held_over(was, now, at, position) and count <= at
  claim every i in 0..count { now.issues[i] == was.issues[i] }
  claim now.issues[count].first_page == was.issues[count].first_page

  if count > 0 {
    earlier_issues_stay(was, now, at, position, count - 1)
    volumes.placed_alike(was.issues[count - 1], now.issues[count - 1])
  }
}

// The preview was read off a copy. This shows that the copy is what anyone reads from the store
// after the move, so that holding over frees just what its preview showed. `send` claims all that
// this requires of the two states.
pub proof fn preview_comes_true(
  before: State,
  after: State,
  was: Volume,
  now: Volume,
  shown: HoldOverPreview,
) {
  require before.is_saved_as(was) and previews(was, shown) and is_sent(before, after, shown)
  require after.is_saved_as(now) and any it in now.issues { it.id == shown.issue_id }
  claim volume_numbering.blocking_issue(was) is some(at) and frees(was, now, at, shown)

  if volume_numbering.blocking_issue(was) is some(at)
      and was.issues[at].saved.blocker() is some(position) {
    prove every moved: Volume {
      if is_held_over(was, moved, at, position) { moved == now }
    } by {
      copy_is_saved(before, after, was, moved, at, position, shown)
      state.laid_out_alike(after, moved, now, moved.issues.size)
    }
  }
}

proof fn copy_is_saved(
  before: State,
  after: State,
  was: Volume,
  moved: Volume,
  at: Size,
  position: Size,
  shown: HoldOverPreview,
) {
  require before.is_saved_as(was) and is_sent(before, after, shown)
  require names(was, at, position, shown) and is_held_over(was, moved, at, position)
  claim after.is_saved_as(moved)

  prove was.issues[at].saved.find(shown.blocker_id) == position
  prove after.saved_issue(shown.issue_id) == moved.issues[at].saved
  prove after.saved_issue(shown.target_id) == moved.issues[at + 1].saved
  prove every i, it in moved.issues { after.saved_issue(it.id) == it.saved } by {
    cases i == at or i == at + 1
  }

  prove every id: Text {
    after.saved_issue(id)?.details == before.saved_issue(id)?.details
  }

  prove every it in was.issues {
    any other in moved.issues { other.id == it.id }
  }
}
