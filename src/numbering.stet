// How far a running order can be numbered, and what's holding it up.
import ../share/terms { Span }
import ./article { Article }

// Whether `spans` are the pages of the first so many articles. They have to start at `first_page`,
// leave no gap or overlap, and give each article as many pages as its count.
pub fn runs_on(first_page: Int, articles: [Article], spans: [Span]) -> Bool {
  spans.size <= articles.size and every i in 0..spans.size {
    spans[i].first == (if i == 0 { first_page } else { spans[i - 1].last + 1 })
      and spans[i].last - spans[i].first + 1 == articles[i].report.pages
  }
}

// Returns the pages that each article gets if no count changes.
pub fn spans(first_page: Int, articles: [Article]) -> List<Span> {
  claim result.size == articles.size and runs_on(first_page, articles, result)

  var numbered = List<Span>(), next = first_page
  for done, article in articles {
    invariant numbered.size == done and runs_on(first_page, articles, numbered)
    invariant next == (if done == 0 { first_page } else { numbered[done - 1].last + 1 })

    numbered.push(Span { first: next, last: next + article.report.pages - 1 })
    next += article.report.pages
  }

  numbered
}

// Returns how many articles can be numbered for certain. The next one, if any, is the blocker.
pub fn reach(articles: [Article]) -> Size {
  claim result <= articles.size
  claim every i in 0..result { articles[i].report.is_firm }
  claim result == articles.size or not articles[result].report.is_firm

  articles.find_where(article => not article.is_firm()) else articles.size
}

// Returns the articles behind the blocker whose own counts are firm.
pub fn waiting(articles: [Article]) -> List<Article> {
  articles[reach(articles)..].filter(article => article.is_firm())
}

// Returns how many firm articles directly follow the one at `position`. If that's the blocker,
// these are the ones that moving it to the end would free.
pub fn firm_run_after(articles: [Article], position: Size) -> Size {
  require position < articles.size

  reach(articles[position + 1..])
}

// The harm that `runs_on` is there to prevent: no two articles share a page.
pub proof fn no_page_is_shared(
  first_page: Int,
  articles: [Article],
  given: [Span],
  earlier: Size,
  later: Size,
) {
  require runs_on(first_page, articles, given) and earlier < later < given.size
  claim given[earlier].last < given[later].first

  if earlier < later - 1 {
    no_page_is_shared(first_page, articles, given, earlier, later - 1)
  }
}

// There's only one way to number the same counts from the same page.
pub proof fn numbered_alike(
  first_page: Int,
  articles: [Article],
  given: [Span],
  other_articles: [Article],
  other_given: [Span],
  count: Size,
) {
  require runs_on(first_page, articles, given) and count <= given.size
  require runs_on(first_page, other_articles, other_given) and count <= other_given.size
  require every i in 0..count { articles[i].report.pages == other_articles[i].report.pages }
  claim every i in 0..count { given[i] == other_given[i] }

  if count > 0 {
    numbered_alike(first_page, articles, given, other_articles, other_given, count - 1)
  }
}
