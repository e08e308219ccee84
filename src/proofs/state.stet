// Proofs about the saved state, which never run.
part of state

import ../numbering

pub proof fn new_state_is_valid() { claim State {}.is_valid() }

// The harm that `is_valid` is there to prevent: a citation, by volume and page, that fits two
// articles.
pub proof fn a_citation_fits_one_article(
  db: State,
  page: Int,
  id: Text,
  position: Size,
  other_id: Text,
  other_position: Size,
) {
  require db.is_valid()
  claim if db.saved_issue(id) is some(one)
      and db.saved_issue(other_id) is some(other)
      and one.details.volume == other.details.volume
      and has_page(one, position, page)
      and has_page(other, other_position, page) {
    id == other_id and position == other_position
  }

  if db.saved_issue(id) is some(one) { released_in_order(one) }
}

pub spec fn has_page(saved: Issue, position: Size, page: Int) -> Bool {
  saved.released.get(position) is some(span) and span.first <= page <= span.last
}

proof fn released_in_order(saved: Issue) {
  spec spans = saved.released
  claim every later in 0..spans.size {
    every earlier in 0..later { spans[earlier].last < spans[later].first }
  }
}
