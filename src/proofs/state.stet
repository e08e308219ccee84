// Proofs about the saved state, which never run.
part of state

import ../numbering
import ../volumes { Volume }

pub proof fn new_state_is_valid() { claim State {}.is_valid() }

// The harm that `is_valid` is there to prevent: a citation, by volume and page, that fits two
// articles.
pub proof fn a_citation_fits_one_article(
  db: State,
  page: Int,
  id: Text,
  position: Size,
  other_id: Text,
  other_position: Size,
) {
  require db.is_valid()
  claim if db.saved_issue(id) is some(one)
      and db.saved_issue(other_id) is some(other)
      and one.details.volume == other.details.volume
      and has_page(one, position, page)
      and has_page(other, other_position, page) {
    id == other_id and position == other_position
  }

  if db.saved_issue(id) is some(one) { released_in_order(one) }
}

pub spec fn has_page(saved: Issue, position: Size, page: Int) -> Bool {
  saved.released.get(position) is some(span) and span.first <= page <= span.last
}

proof fn released_in_order(saved: Issue) {
  spec spans = saved.released
  claim every later in 0..spans.size {
    every earlier in 0..later { spans[earlier].last < spans[later].first }
  }
}

// Whether a volume's released pages run on in the order of its issues, with no gap or overlap.
pub spec fn State.runs_on(self, volume: Int) -> Bool {
  every id: Text {
    if @saved_issue(id) is some(saved) and saved.details.volume == volume and saved.has_release() {
      @is_turn_of(saved.details, saved.released[0].first)
    }
  }
}

// The harm that the rules about a volume's order are there to prevent. A volume with no release
// runs on, and `State.rules` gives these three facts about every change. So only a volume that an
// older build saved can have a gap.
pub proof fn volumes_keep_running_on(before: State, after: State, volume: Int) {
  require first_releases_follow_on(before, after) and closed_numbers_stay_closed(before, after)
  require every id: Text {
    if before.saved_issue(id) is some(was) and was.has_release() {
      after.saved_issue(id) is some(now) and issue.keeps_released(was, now)
    }
  }

  claim if before.runs_on(volume) { after.runs_on(volume) }
}

// The same from a reader's side, and with none of the helpers that the server uses. An issue's
// first released page comes after all the pages of each earlier issue, and just after those of one.
pub proof fn no_page_is_skipped(db: State, id: Text, earlier_id: Text) {
  claim if db.saved_issue(id) is some(later)
      and db.saved_issue(earlier_id) is some(earlier)
      and db.runs_on(later.details.volume)
      and earlier.details.volume == later.details.volume
      and earlier.details.number < later.details.number
      and later.released.first() is some(opening) {
    earlier.released.size == earlier.articles.size
      and earlier.released.last() is some(closing)
      and closing.last < opening.first
      and any other_id: Text {
        db.saved_issue(other_id) is some(other)
          and other.details.volume == later.details.volume
          and other.released.last()?.last == opening.first - 1
      }
  }
}

// An issue that follows on starts on the right page by the time that its turn comes.
pub proof fn turn_comes_in_order(db: State, volume: Volume, at: Size) {
  require db.is_saved_as(volume) and at < volume.issues.size

  spec placed = volume.issues[at]
  claim placed.saved.has_release()
    or db.is_turn_of(placed.saved.details, placed.first_page) == every it in volume.issues {
      not it.saved.details.precedes(placed.saved.details) or it.saved.is_complete()
    }
}

// There's only one way to lay out a saved volume.
pub proof fn laid_out_alike(db: State, one: Volume, other: Volume, count: Size) {
  require db.is_saved_as(one) and db.is_saved_as(other) and count <= one.issues.size
  require one.issues[0].saved.details.volume == other.issues[0].saved.details.volume
  claim count <= other.issues.size and every i in 0..count { one.issues[i] == other.issues[i] }
  claim if count == one.issues.size { count == other.issues.size }

  if count > 0 {
    laid_out_alike(db, one, other, count - 1)
    listed_alike(db, one, other, 1)
    listed_alike(db, one, other, count)
    volumes.placed_alike(one.issues[count - 1], other.issues[count - 1])
  }
}

proof fn listed_alike(db: State, one: Volume, other: Volume, count: Size) {
  require db.is_saved_as(one) and db.is_saved_as(other) and count <= one.issues.size
  require one.issues[0].saved.details.volume == other.issues[0].saved.details.volume
  claim count <= other.issues.size
    and every i in 0..count { one.issues[i].id == other.issues[i].id }
  claim if count == one.issues.size { count == other.issues.size }

  if count > 0 {
    listed_alike(db, one, other, count - 1)
    spec at = count - 1
    prove any i in at..other.issues.size { other.issues[i].id == one.issues[at].id }
    prove any i in at..one.issues.size { one.issues[i].id == other.issues[at].id }
    prove one.issues[at].id == other.issues[at].id
    if count < other.issues.size {
      prove any i in count..one.issues.size { one.issues[i].id == other.issues[count].id }
    }
  }
}
