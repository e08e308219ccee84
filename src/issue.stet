// One issue of the journal, as it's saved, and the changes that can be made to it. The page mustn't
// use a type from here, or a build for hosting can't use the claims to prove this file's guards.
must only panic explicitly

import calls
import time
import server/store
import ../share/terms { Span }
import ./article { Article, ArticleDetails, Report }
import ./issue_details { Allotment, FirstPage, IssueDetails, Serial }
import ./numbering

// `articles` is the running order. Pages are released from the front, so `released` has the final
// pages of its first so many articles. Until it has any, volumes.stet works out where it starts.
pub type Issue {
  pub readonly details: IssueDetails,
  pub readonly articles: List<Article> = [],
  pub readonly released: List<Span> = [],

  // What an older build had as its first page. See state/first_pages.stet.
  pub readonly old_first_page: FirstPage? = none,
}
  // Page numbers run without gaps or overlaps.
  claim @released.is_empty() or numbering.runs_on(@released[0].first, @articles, @released)
  // A released article's count is firm, and so is every earlier one.
  claim every i in 0..@released.size { i < @articles.size and @articles[i].report.is_firm }
  // No article is listed twice.
  // allow(slow-guard): An issue has tens of articles, and is only read from the server's own disk.
  claim every i in 0..@articles.size {
    every j in 0..i { @articles[i].id != @articles[j].id }
  }
  // Released articles can't be moved, resized or made into other papers.
  claim every method { keeps_released(old self, self) }
  claim every method { @old_first_page == old @old_first_page }

pub Issue is store.Row {
  version = 2
  fn upgrade(take old: IssueV1) -> Issue { upgraded(old) }
}

// An issue as it was saved when each had its own first page.
data IssueDetailsV1 {
  volume: Serial,
  number: Serial,
  first_page: FirstPage,
  press_date: time.Date? = none,
}

type IssueV1 { details: IssueDetailsV1, articles: List<Article> = [], released: List<Span> = [] }
  claim numbering.runs_on(@details.first_page, @articles, @released)
  claim every i in 0..@released.size { i < @articles.size and @articles[i].report.is_firm }
  // allow(slow-guard): An issue has tens of articles, and is only read from the server's own disk.
  claim every i in 0..@articles.size {
    every j in 0..i { @articles[i].id != @articles[j].id }
  }

pub IssueV1 is store.Row

fn upgraded(take was: IssueV1) -> Issue {
  claim result.articles == was.articles and result.released == was.released

  IssueDetailsV1 { volume, number, first_page, press_date } = was.details
  Issue {
    details: IssueDetails { volume, number, press_date },
    articles: was.articles,
    released: was.released,
    old_first_page: first_page,
  }
}

pub fn Issue.new(details: IssueDetails) -> Issue { Issue { details } }

// Whether each article that was released `before` has the same manuscript ID, issue, place, length
// and pages `after`.
pub fn keeps_released(before: Issue, after: Issue) -> Bool {
  before.released.size <= after.released.size and every i in 0..before.released.size {
    after.articles[i].id == before.articles[i].id
      and after.articles[i].details.code == before.articles[i].details.code
      and after.articles[i].report.pages == before.articles[i].report.pages
      and after.released[i] == before.released[i]
      and after.details.volume == before.details.volume
      and after.details.number == before.details.number
  }
}

// ## Reading

pub fn Issue.position_of(self, article_id: Str) -> Size {
  claim succeeds == @articles.any(it => it.id == article_id)
  claim if succeeds {
    result < @articles.size and @articles[result].id == article_id
  }

  @articles.find_where(it => it.id == article_id)
    else fail calls.not_found("That article is no longer in this issue.")
}

pub fn Issue.has(self, article_id: Str) -> Bool { @articles.any(it => it.id == article_id) }

pub spec fn Issue.find(self, article_id: Str) -> Int? {
  @articles.find_where(it => it.id == article_id)
}

// The position of the article that's named, unless it's released or isn't here, and then the end.
pub spec fn Issue.place_before(self, follower_id: Text?) -> Int {
  id = follower_id else return @articles.size
  if @find(id) is some(at) and at >= @released.size { at } else { @articles.size }
}

// The running order with one more article, at that position.
pub spec fn Issue.order_with(self, added: Article, follower_id: Text?) -> [Article] {
  place = @place_before(follower_id)
  @articles[..place] + [added] + @articles[place..]
}

pub fn Issue.is_released(self, position: Size) -> Bool { position < @released.size }

pub fn Issue.has_release(self) -> Bool { not @released.is_empty() }

pub fn Issue.is_complete(self) -> Bool {
  not @articles.is_empty() and @released.size == @articles.size
}

// A first release fixes where an issue starts.
pub fn Issue.can_start_at(self, first_page: Int) -> Bool {
  @released.is_empty() or @released[0].first == first_page
}

// Returns every article's pages. Those past the released ones are provisional.
pub fn Issue.spans(self, first_page: Size) -> List<Span> {
  require @can_start_at(first_page)
  claim result.size == @articles.size and numbering.runs_on(first_page, @articles, result)
  claim every i, span in @released { result[i] == span }

  spans = numbering.spans(first_page, @articles)
  proof numbering.numbered_alike(first_page, @articles, spans, @articles, @released, @released.size)
  spans
}

pub fn Issue.released_span(self) -> Span? { terms.join(@released) }

pub spec fn Issue.last_released_page(self) -> Int {
  require @has_release()

  @released[@released.size - 1].last
}

// Whether all that one issue has released comes before all that the other has.
pub spec fn are_apart(one: Issue, other: Issue) -> Bool {
  one.released.is_empty()
    or other.released.is_empty()
    or one.released[one.released.size - 1].last < other.released[0].first
    or other.released[other.released.size - 1].last < one.released[0].first
}

pub fn Issue.shares_released_pages(self, other: Issue) -> Bool {
  claim result != are_apart(self, other)

  @released_span() is some(ours) and other.released_span() is some(theirs) and ours.overlaps(theirs)
}

fn Issue.check_not_released(self, position: Size, consequence: Str) {
  if @is_released(position) {
    code = @articles[position].details.code
    fail calls.invalid(
      "{code} has been released as {@released[position].phrase()}, so {consequence}."
    )
  }
}

// ## Changing

pub fn Issue.describe(edit self, details: IssueDetails) {
  spec was = old @details
  spec keeps_numbers = details.volume == was.volume and details.number == was.number
  claim succeeds == (old @released.size == 0 or keeps_numbers)
  claim @details == (if succeeds { details } else { was })
  claim @articles == old @articles and @released == old @released

  if (details.volume, details.number) != (@details.volume, @details.number) {
    @check_has_no_release()
  }

  @details = details
}

pub fn Issue.check_has_no_release(self) {
  if @has_release() {
    fail calls.invalid(
      "Pages have been released, so the volume, number and first page can't change."
    )
  }
}

pub fn Issue.append(edit self, added: Article) {
  claim @articles == old @articles + [added]
  claim @details == old @details and @released == old @released

  if @has(added.id) { panic("an article joins an issue only once") }
  @articles.push(added)
}

pub fn Issue.remove(edit self, position: Size) -> Article {
  require position < @articles.size
  claim succeeds == (position >= old @released.size)
  claim @details == old @details and @released == old @released
  claim if succeeds {
    result == (old @articles)[position] and @articles == without(old @articles, position)
  }

  @check_not_released(position, "it has to stay in this issue")
  @articles.remove(position)
}

// Puts an article just before the one that's named, or last if that one is released or isn't here.
// Returns its position.
pub fn Issue.put_back(edit self, returning: Article, follower_id: Text?) -> Size {
  claim succeeds
  claim @details == old @details and @released == old @released
  claim result == (old self).place_before(follower_id)
  claim @articles == (old self).order_with(returning, follower_id)

  // Wherever it goes, it's there once, and no other article is lost, changed or reordered.
  claim @articles.count(it => it.id == returning.id) == 1
    and without(@articles, result) == old @articles

  if @has(returning.id) { panic("an article joins an issue only once") }
  follower = @articles.find_where(it => it.id == follower_id)
  position = if follower is some(at) and not @is_released(at) { at } else { @articles.size }
  @articles.insert(position, returning)
  position
}

pub fn Issue.describe_article(edit self, position: Size, details: ArticleDetails) {
  require position < @articles.size

  spec was = (old @articles)[position]
  claim succeeds == (position >= old @released.size or details.code == was.details.code)

  // Its id, its report and its count's revision stay as they were, and so does all else.
  claim @articles[position] == (if succeeds { Article { ..was, details } } else { was })
  claim @differs_only_at(old self, position)

  if details.code != @articles[position].details.code {
    @check_not_released(position, "its manuscript ID can't change")
  }

  @articles[position].details = details
}

pub fn Issue.report(edit self, position: Size, report: Report) {
  require position < @articles.size
  spec was = (old @articles)[position]
  spec keeps_count = report.pages == was.report.pages and report.is_firm == was.report.is_firm
  claim succeeds == (position >= old @released.size or keeps_count)
  claim @articles[position] == (if succeeds { was.with_report(report) } else { was })
  claim @differs_only_at(old self, position)

  saved = @articles[position]
  if not report.has_same_count(saved.report) {
    @check_not_released(position, "its page count can't change")
  }

  @articles[position] = saved.with_report(report)
}

// Moves the article at `from`, so that it ends up at `to`.
pub fn Issue.move(edit self, from: Size, to: Size) {
  require from < @articles.size and to < @articles.size
  claim succeeds == (from >= old @released.size and to >= old @released.size)
  claim is_permutation(@articles, old @articles)
  claim every it in @articles { (old @articles).has(it) }
  claim if succeeds { @articles[to] == (old @articles)[from] }

  // The others keep their order.
  claim if succeeds { without(@articles, to) == without(old @articles, from) }
  claim @details == old @details and @released == old @released

  @check_not_released(from, "it can't be moved")
  @check_not_released(to, "nothing can go in front of it")
  var order = copy @articles
  order.insert(to, order.remove(from))
  @articles = order
}

pub spec fn without(articles: [Article], position: Int) -> [Article] {
  require 0 <= position < articles.size

  articles[..position] + articles[position + 1..]
}

// Whether everything but the article at `position` is as it was.
pub spec fn Issue.differs_only_at(self, was: Issue, position: Int) -> Bool {
  @details == was.details
    and @released == was.released
    and @articles.size == was.articles.size
    and every i in 0..@articles.size { i == position or @articles[i] == was.articles[i] }
}

// ## Getting past the blocker

pub fn Issue.blocker(self) -> Size? {
  claim result == @articles.find_where(it => not it.report.is_firm)

  reach = numbering.reach(@articles)
  if reach < @articles.size { reach } else { none }
}

// Returns the articles that could be numbered if the blocker went to the end.
pub fn Issue.freed_by_moving_blocker(self) -> List<Article> {
  position = @blocker() else return []
  @articles[position + 1..][..numbering.firm_run_after(@articles, position)]
}

pub fn Issue.move_blocker_to_end(edit self) {
  // The preview is honest: numbering then goes further by just the articles that it listed.
  spec start = numbering.reach(old @articles)
  spec freed = (old self).freed_by_moving_blocker()
  claim numbering.reach(@articles) == start + freed.size
  claim every i in 0..freed.size { @articles[start + i] == freed[i] }
  claim is_permutation(@articles, old @articles)
  claim @details == old @details and @released == old @released

  // The blocker goes last, and the others keep their order.
  claim if start < old @articles.size {
    @articles == without(old @articles, start) + [(old @articles)[start]]
  } else {
    @articles == old @articles
  }

  position = @blocker() else return
  @articles = @articles[..position] + @articles[position + 1..] + [@articles[position]]
}

// ## Releasing

// Returns all that could be released now.
pub fn Issue.releasable(self, first_page: Size) -> List<Allotment> {
  require @can_start_at(first_page)
  claim @released.size + result.size == numbering.reach(@articles)

  spans = @spans(first_page)
  start = @released.size
  List.filled_by(numbering.reach(@articles) - start, i => Allotment {
    id: @articles[start + i].id,
    code: @articles[start + i].details.code,
    count_revision: @articles[start + i].count_revision,
    volume: @details.volume,
    number: @details.number,
    span: spans[start + i],
  })
}

// Releases the articles in a preview, which may stop short of all that could be. Returns false if
// the preview no longer holds.
pub fn Issue.release(edit self, first_page: Size, preview: [Allotment]) -> Bool {
  require @can_start_at(first_page)
  spec start = old @released.size
  claim @articles == old @articles and @details == old @details
  claim @released.size == start + (if result { preview.size } else { 0 })
  claim @can_start_at(first_page)
  claim if result {
    every i in 0..preview.size {
      @released[start + i] == preview[i].span
        and @details.volume == preview[i].volume
        and @details.number == preview[i].number
    }
  }

  // Nothing is released with a manuscript ID, a count or an order that has changed since the
  // preview.
  claim if result {
    every i in 0..preview.size {
      @articles[start + i].id == preview[i].id
        and @articles[start + i].details.code == preview[i].code
        and @articles[start + i].count_revision == preview[i].count_revision
    }
  }

  // A preview that still holds is never refused.
  claim if preview.size <= (old self).releasable(first_page).size
      and preview == (old self).releasable(first_page)[..preview.size] {
    result
  }

  if not @matches(first_page, preview) { return false }
  @released = @spans(first_page)[..@released.size + preview.size]
  true
}

fn Issue.matches(self, first_page: Size, preview: [Allotment]) -> Bool {
  require @can_start_at(first_page)

  current = @releasable(first_page)
  preview.size <= current.size and preview == current[..preview.size]
}
