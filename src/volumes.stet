// How the issues of a volume wait for one another. Each function takes `listed`, which has at least
// that volume's issues, with their ids and in the order of publication.
import calls
import ../share/terms { Hold }
import ./issue { Issue, IssueDetails }

// Says why an issue's first release would be refused, even if it were of just one article.
pub fn hold_on(saved: Issue, listed: [(Text, Issue)]) -> Hold? {
  if saved.has_release() { return none }
  if wait_for_turn(saved.details, listed) is some(hold) { return hold }

  // Only in a volume that an older build saved can a later issue have these pages.
  opening = try saved.releasable().first()
  taker = listed.first_where(((_, it)) => {
    it.details.volume == saved.details.volume
      and it.released_span() is some(taken)
      and taken.overlaps(opening.span)
  })

  taker.map(((_, it)) => Hold.overlap(it.details.name()))
}

pub fn wait_for_turn(details: IssueDetails, listed: [(Text, Issue)]) -> Hold? {
  unfinished =
    listed.first_where(((_, it)) => it.details.precedes(details) and not it.is_complete())
  if unfinished is some((_, earlier)) { return :earlier_issue(earlier.details.name()) }

  last_page = try last_page_before(details, listed)
  if details.first_page == last_page + 1 { none } else { :first_page(last_page + 1) }
}

fn last_page_before(details: IssueDetails, listed: [(Text, Issue)]) -> Size? {
  claim every (_, it) in listed {
    if it.details.precedes(details) and it.has_release() {
      result is some(page) and it.last_released_page() <= page
    }
  }

  claim if result is some(page) {
    any (_, it) in listed {
      it.details.precedes(details) and it.has_release() and it.last_released_page() == page
    }
  }

  listed
    .filter_map(((_, it)) => if it.details.precedes(details) {
      it.released_span()?.last
    } else {
      none
    })
    .max()
}

// Returns the name of the issue that this one's first release would close. Any before that one are
// closed already.
pub fn would_close(saved: Issue, listed: [(Text, Issue)]) -> Text? {
  if saved.has_release() { return none }
  listed.last_where(((_, it)) => it.details.precedes(saved.details))?.1.details.name()
}

// An issue's first release closes the lower numbers, since its pages leave no room for more.
pub fn check_is_open(details: IssueDetails, listed: [(Text, Issue)]) {
  closer = listed.first_where(((_, it)) => details.precedes(it.details) and it.has_release())
  if closer is some((_, later)) {
    fail calls.invalid(
      "{details.name()} is closed, since {later.details.name()} has released pages."
    )
  }
}
