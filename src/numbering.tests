import ./article { ArticleDetails, Report }

// Reads a running order such as "4 10? 6", where a question mark is an estimate. The articles' ids
// and codes are A, B, C and so on.
pub fn running_order(counts: Str) -> List<Article> {
  var articles = List<Article>()
  for i, word in counts.split(' ').list() {
    pages = word.cut('?').0.to_int() else continue
    id = "ABCDEFGHIJ"[i..i + 1]
    articles.push(Article {
      id,
      details: ArticleDetails { code: id, title: "Paper {id}" },
      report: Report { pages, is_firm: not word.ends_with("?") },
    })
  }

  articles
}

test "pages run on from the first, through estimates too" {
  expect spans(101, running_order("4 1 10? 6")).map(span => span.label())
    == ["101–104", "105", "106–115", "116–121"]
  expect spans(101, []).is_empty()
}

test "numbering stops at the first estimate" {
  expect reach(running_order("")) == 0
  expect reach(running_order("4? 5 6")) == 0
  expect reach(running_order("4 5? 6 7?")) == 1
  expect reach(running_order("4 5 6")) == 3
}

test "every firm article behind the blocker waits, but a move frees only those before the next" {
  articles = running_order("4 10? 6 2 8? 3")
  expect waiting(articles).map(it => it.id) == ["C", "D", "F"]
  expect firm_run_after(articles, 1) == 2
}

test "a blocker that's last, or next to another, frees nothing by moving" {
  expect firm_run_after(running_order(each("4 5?", "4 5? 6? 7")), 1) == 0
  expect waiting(running_order(each("", "4 5", "4 5?"))).is_empty()
}
