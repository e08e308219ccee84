// Where each issue of a volume starts, and how they wait for one another.
import ../share/terms { Hold, Span }
import ./issue { Issue }
import ./issue_details { Allotment, FirstPage, IssueDetails }
import ./numbering

// An issue, with the pages that its articles get from its place in the volume.
pub type Placed {
  pub readonly id: Text,
  pub readonly saved: Issue,
  pub readonly first_page: Size,
  pub readonly spans: List<Span>,
}
  claim @saved.can_start_at(@first_page)
  claim @spans.size == @saved.articles.size
    and numbering.runs_on(@first_page, @saved.articles, @spans)
  // No shift changes a released page.
  claim every i, span in @saved.released { @spans[i] == span }

// An issue that has a release keeps its own start, in place of `next_page`.
pub fn Placed.new(take id: Text, take saved: Issue, next_page: Size) -> Placed {
  claim result.id == id and result.saved == saved
  claim saved.has_release() or result.first_page == next_page

  first_page = saved.released.first()?.first else next_page
  Placed { id, spans: saved.spans(first_page), saved, first_page }
}

pub fn Placed.releasable(self) -> List<Allotment> { @saved.releasable(@first_page) }

pub fn Placed.is_empty(self) -> Bool { @spans.is_empty() }

pub fn Placed.last_page(self) -> Size {
  require not @is_empty()

  @spans[@spans.size - 1].last
}

pub fn Placed.is_too_late(self) -> Bool { not @saved.has_release() and @first_page > 999_999 }

pub proof fn placed_alike(one: Placed, other: Placed) {
  require one.id == other.id and one.saved == other.saved and one.first_page == other.first_page
  claim one == other

  spec articles = one.saved.articles
  numbering.numbered_alike(
    one.first_page, articles, one.spans, articles, other.spans, articles.size,
  )
}

// The issues of one volume, in order.
pub type Volume { pub readonly first_page: FirstPage, pub readonly issues: List<Placed> }
  claim every i in 0..@issues.size {
    every j in 0..i { @issues[j].saved.details.precedes(@issues[i].saved.details) }
  }
  // An issue without a release always follows on from the lower numbers.
  claim every i, it in @issues {
    it.saved.has_release() or follows_on(@first_page, @issues, i, it.first_page)
  }

// Whether `page` is just after the highest of the first `count` issues, or is the volume's first
// if they're all empty.
pub spec fn follows_on(first_page: Int, issues: [Placed], count: Int, page: Int) -> Bool {
  require 0 <= count <= issues.size

  if every i in 0..count { issues[i].is_empty() } { return page == first_page }
  (every i in 0..count { issues[i].is_empty() or issues[i].last_page() < page })
    and any i in 0..count {
      not issues[i].is_empty() and issues[i].last_page() + 1 == page
    }
}

pub fn Volume.new(first_page: FirstPage, take listed: List<(Text, Issue)>) -> Volume {
  proved require every i in 0..listed.size {
    every j in 0..i { listed[j].1.details.precedes(listed[i].1.details) }
  }

  claim result.first_page == first_page and result.issues.size == listed.size
  claim every i, it in result.issues { it.id == listed[i].0 and it.saved == listed[i].1 }

  // The last issue doesn't have the highest page if an older build saved them out of order.
  var issues = List<Placed>(), highest: Size? = none
  spec given = listed
  for done, (id, saved) in take listed {
    invariant issues.size == done
    invariant every i, it in issues { it.id == given[i].0 and it.saved == given[i].1 }
    invariant every i, it in issues {
      it.saved.has_release() or follows_on(first_page, issues, i, it.first_page)
    }

    invariant (highest is none) == every it in issues { it.is_empty() }
    invariant highest is none or follows_on(first_page, issues, done, (highest else 0) + 1)

    placed = Placed(id, saved, if highest is some(page) { page + 1 } else { first_page })
    if not placed.is_empty() { highest = max(highest else 0, placed.last_page()) }
    issues.push(placed)
  }

  Volume { first_page, issues }
}

// Says what an issue's first release has to wait for.
pub fn Volume.wait_for_turn(self, placed: Placed) -> Hold? {
  spec is_next = every it in @issues {
    not it.saved.details.precedes(placed.saved.details) or it.saved.is_complete()
  }

  claim (result is none)
    == (placed.saved.has_release() or (is_next and placed.first_page <= 999_999))
  claim result is not some(:overlap(_))

  if placed.saved.has_release() { return none }
  if placed.is_too_late() { return :too_late }
  awaited = try @issues.find_where(
    it => it.saved.details.precedes(placed.saved.details) and not it.saved.is_complete()
  )
  Hold.earlier_issue(@issues[awaited].saved.details.name())
}

// Says why an issue's first release would be refused, even if it were of just one article.
pub fn Volume.hold_on(self, placed: Placed) -> Hold? {
  if placed.saved.has_release() { return none }
  if @wait_for_turn(placed) is some(hold) { return hold }

  // Only in a volume that an older build saved can a later issue have these pages.
  opening = try placed.releasable().first()
  taker = @issues.first_where(
    it => it.saved.released_span() is some(taken) and taken.overlaps(opening.span)
  )
  taker.map(it => Hold.overlap(it.saved.details.name()))
}

// Returns the name of the issue that this one's first release would close. Any before that one are
// closed already.
pub fn Volume.would_close(self, saved: Issue) -> Text? {
  if saved.has_release() { return none }
  @issues.last_where(it => it.saved.details.precedes(saved.details))?.saved.details.name()
}

// Says why no article can join an issue, and no issue can take its number, or returns none if it's
// open. A first release closes the lower numbers, since its pages leave no room for more.
pub fn Volume.why_closed(self, details: IssueDetails) -> Text? {
  closer = @issues.first_where(it => details.precedes(it.saved.details) and it.saved.has_release())
  closer.map(
    it => "{details.name()} is closed, since {it.saved.details.name()} has released pages."
  )
}

// ## Joining a volume
// These take `listed`, which has that volume's issues with their ids, in order.

// Whether an issue that already has released pages would run on from the lower numbers.
pub fn can_join_at(details: IssueDetails, first_page: Size, listed: [(Text, Issue)]) -> Bool {
  if listed.any(((_, it)) => it.details.precedes(details) and not it.is_complete()) { return false }
  last_page = last_page_before(details, listed) else return true
  first_page == last_page + 1
}

fn last_page_before(details: IssueDetails, listed: [(Text, Issue)]) -> Size? {
  claim every (_, it) in listed {
    if it.details.precedes(details) and it.has_release() {
      result is some(page) and it.last_released_page() <= page
    }
  }

  claim if result is some(page) {
    any (_, it) in listed {
      it.details.precedes(details) and it.has_release() and it.last_released_page() == page
    }
  }

  listed
    .filter_map(((_, it)) => if it.details.precedes(details) {
      it.released_span()?.last
    } else {
      none
    })
    .max()
}
