// Where a volume's first page is saved.
//
// It's the volume's row in `first_pages`. An older build had no such rows, so a volume that it
// saved starts on its lowest issue's `old_first_page`, until that's copied to a row. An export
// needn't know which: it reads `State.first_page`, and the functions in changes.stet keep the row.
part of state

fn State.saved_or_old_first_page(self, lowest: Issue) -> FirstPage {
  claim result == (@first_pages.row(lowest.details.volume) else lowest.old_first_page)

  @first_pages.get(lowest.details.volume)
    else lowest.old_first_page
    else panic("a volume's first issue gives its first page")
}

// Gives an issue's volume its row, before that issue is renumbered or deleted. Otherwise another
// issue could become the lowest, and the volume would start on that one's old page.
fn State.adopt_old_first_page(edit self, issue_id: Str) {
  volume = @issues.get(issue_id)?.details.volume else return
  if @first_pages.has(volume) { return }
  if @lowest_issue(volume) is some((_, lowest)) {
    @first_pages.put(volume, @saved_or_old_first_page(lowest))
  }
}
