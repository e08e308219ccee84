// Proofs about the board, which never run.
part of board

// Makes the move that was previewed, and compares the two. Nothing calls this, but it's proved for
// every issue.
pub fn move_preview_comes_true(was: Placed) -> ProofOnly<Bool> fails nothing {
  claim result

  var saved = copy was.saved
  start = numbering.reach(saved.articles)
  preview = move_preview(was) else return proof_only(start == saved.articles.size)
  blocker_id = copy saved.articles[start].id

  saved.move_blocker_to_end()
  moved = Placed(was.id, saved, was.first_page)
  (reach, spans, last) = (numbering.reach(saved.articles), moved.spans, saved.articles.size - 1)
  prove reach == start + preview.freed.size
  proof numbering.numbered_alike(
    was.first_page, was.saved.articles, was.spans, saved.articles, spans, start,
  )
  prove spans[start].first == was.spans[start].first
  proof freed_pages_agree(was, preview, moved, preview.freed.size)
  proof_only(
    preview.blocker_id == blocker_id
      and saved.articles[last].id == blocker_id
      and reach == start + preview.freed.size
      and preview.next_blocker_id
        == (if reach < last { some(saved.articles[reach].id) } else { none })
      and every i in 0..preview.freed.size {
        preview.freed[i] == Freed { id: saved.articles[start + i].id, span: spans[start + i] }
      }
  )
}

proof fn freed_pages_agree(was: Placed, preview: MovePreview, moved: Placed, count: Size) {
  spec start = numbering.reach(was.saved.articles)

  require previews_move(was, preview) and count <= preview.freed.size
  require moved.saved.articles
    == issue.without(was.saved.articles, start) + [was.saved.articles[start]]
  require moved.spans[start].first == was.spans[start].first

  claim every i in 0..count { preview.freed[i].span == moved.spans[start + i] }

  if count > 0 { freed_pages_agree(was, preview, moved, count - 1) }
}

proof fn waiting_rows_add_up(placed: Placed, is_on_hold: Bool, rows: [Entry]) {
  require lists(placed, is_on_hold, rows)

  spec saved = placed.saved
  spec end = min(numbering.reach(saved.articles) + 1, rows.size)
  claim rows.count(it => it.standing is :waiting)
    == saved.articles[end..].count(it => it.report.is_firm)
  claim rows.count(it => it.standing is :waiting and it.report.stage is :finished)
    == saved.articles[end..].count(it => it.report.stage is :finished)

  // No row waits until after the blocker.
  prove rows == rows[..end] + rows[end..]
  prove rows[..end].count(it => it.standing is :waiting) == 0
  prove rows[..end].count(it => it.standing is :waiting and it.report.stage is :finished) == 0

  // Behind it, a row waits just when its article is firm, and a finished article always is.
  count_alike(
    rows[end..],
    saved.articles[end..],
    it => it.standing is :waiting,
    it => it.report.is_firm,
  )
  count_alike(
    rows[end..],
    saved.articles[end..],
    it => it.standing is :waiting and it.report.stage is :finished,
    it => it.report.stage is :finished,
  )
}

proof fn count_alike(
  rows: [Entry],
  articles: [article.Article],
  f: fn(Entry) -> Bool,
  g: fn(article.Article) -> Bool,
) {
  require rows.size == articles.size and every i, row in rows { f(row) == g(articles[i]) }
  claim rows.count(f) == articles.count(g)

  if rows.size > 0 {
    count_alike(rows[..rows.size - 1], articles[..rows.size - 1], f, g)
  }
}
