// Where each issue of a volume starts, and how they wait for one another.
import calls
import ../share/terms { Hold, Span }
import ./issue { Allotment, Issue, IssueDetails }
import ./numbering

// An issue, with the pages that its articles get from its place in the volume.
pub type Placed {
  pub readonly id: Text,
  pub readonly saved: Issue,
  pub readonly first_page: Size,
  pub readonly spans: List<Span>,
}
  claim @saved.can_start_at(@first_page)
  claim @spans.size == @saved.articles.size
    and numbering.runs_on(@first_page, @saved.articles, @spans)
  // No shift changes a released page.
  claim every i, span in @saved.released { @spans[i] == span }

// An issue that has a release keeps its own start, in place of `next_page`.
pub fn Placed.new(take id: Text, take saved: Issue, next_page: Size) -> Placed {
  first_page = saved.released.first()?.first else next_page
  Placed { id, spans: saved.spans(first_page), saved, first_page }
}

pub fn Placed.releasable(self) -> List<Allotment> { @saved.releasable(@first_page) }

// The issues of one volume, in order.
pub type Volume { pub readonly issues: List<Placed> }

pub fn Volume.new(take listed: List<(Text, Issue)>) -> Volume {
  Volume { issues: listed.map(((id, saved)) => Placed(id, saved, saved.details.first_page)) }
}

// Says why an issue's first release would be refused, even if it were of just one article.
pub fn Volume.hold_on(self, placed: Placed) -> Hold? {
  if placed.saved.has_release() { return none }
  listed = @issues.map(it => (it.id, it.saved))
  if wait_for_turn(placed.saved.details, listed) is some(hold) { return hold }

  // Only in a volume that an older build saved can a later issue have these pages.
  opening = try placed.releasable().first()
  taker = @issues.first_where(
    it => it.saved.released_span() is some(taken) and taken.overlaps(opening.span)
  )
  taker.map(it => Hold.overlap(it.saved.details.name()))
}

pub fn wait_for_turn(details: IssueDetails, listed: [(Text, Issue)]) -> Hold? {
  unfinished =
    listed.first_where(((_, it)) => it.details.precedes(details) and not it.is_complete())
  if unfinished is some((_, earlier)) { return :earlier_issue(earlier.details.name()) }

  last_page = try last_page_before(details, listed)
  if details.first_page == last_page + 1 { none } else { :first_page(last_page + 1) }
}

fn last_page_before(details: IssueDetails, listed: [(Text, Issue)]) -> Size? {
  claim every (_, it) in listed {
    if it.details.precedes(details) and it.has_release() {
      result is some(page) and it.last_released_page() <= page
    }
  }

  claim if result is some(page) {
    any (_, it) in listed {
      it.details.precedes(details) and it.has_release() and it.last_released_page() == page
    }
  }

  listed
    .filter_map(((_, it)) => if it.details.precedes(details) {
      it.released_span()?.last
    } else {
      none
    })
    .max()
}

// Returns the name of the issue that this one's first release would close. Any before that one are
// closed already.
pub fn Volume.would_close(self, saved: Issue) -> Text? {
  if saved.has_release() { return none }
  @issues.last_where(it => it.saved.details.precedes(saved.details))?.saved.details.name()
}

// An issue's first release closes the lower numbers, since its pages leave no room for more.
pub fn check_is_open(details: IssueDetails, listed: [(Text, Issue)]) {
  closer = listed.first_where(((_, it)) => details.precedes(it.details) and it.has_release())
  if closer is some((_, later)) {
    fail calls.invalid(
      "{details.name()} is closed, since {later.details.name()} has released pages."
    )
  }
}
