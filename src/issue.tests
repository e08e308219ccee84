import ./numbering { running_order }

// Returns an issue as an older build saved it, with its first so many articles released.
pub fn issue_of(
  counts: Str,
  released: Size = 0,
  volume: Serial = 58,
  number: Serial = 3,
  first_page: FirstPage = 101,
  id_prefix: Str = "",
) -> Issue {
  var made = upgraded(IssueV1 { details: IssueDetailsV1 { volume, number, first_page } })
  for it in running_order(counts) { made.append(Article { ..it, id: "{id_prefix}{it.id}" }) }
  _ = made.release(first_page, made.releasable(first_page)[..released])
  made
}

fn order_of(issue: Issue) -> Text { issue.articles.map(it => it.id).join("") }

test "an article moves forward or back, and the rest keep their order" {
  var issue = issue_of("4 5? 6 7", released: 1)
  issue.move(1, 3)
  expect order_of(issue) == "ACDB"
  issue.move(2, 1)
  expect order_of(issue) == "ADCB"
}

test "a released article can't be moved, or pushed back by another" {
  var issue = issue_of("4 5 6", released: 2)
  expect issue.move(1, 2) fails e
    and e.message == "B has been released as pages 105–109, so it can't be moved."
  expect issue.move(2, 1) fails e and e.message.ends_with("so nothing can go in front of it.")
  expect order_of(issue) == "ABC"
}

test "a released article's stage can change, but not its count" {
  var issue = issue_of("4 5", released: 1)
  issue.report(0, Report { stage: :finished, pages: 4, is_firm: true })
  expect issue.articles[0].is_finished()

  changed = each(Report { pages: 5, is_firm: true }, Report { pages: 4, is_firm: false })
  expect issue.report(0, changed) fails e and e.message.ends_with("its page count can't change.")
}

test "released pages with a gap, an overlap or the wrong length don't run on" {
  articles = running_order("4 5")
  first = Span { first: 101, last: 104 }
  expect numbering.runs_on(101, articles, [first, Span { first: 105, last: 109 }])
  expect not numbering.runs_on(100, articles, [first])
  expect not numbering.runs_on(101, articles, [first, Span { first: 106, last: 110 }])
  expect not numbering.runs_on(101, articles, [first, Span { first: 104, last: 108 }])
  expect not numbering.runs_on(101, articles, [first, Span { first: 105, last: 110 }])
}
