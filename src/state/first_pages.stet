// A volume's first page.
part of state

// Returns none if the volume has no issues.
fn State.first_page(self, volume: Int) -> FirstPage? {
  @lowest_issue(volume).map(((_, lowest)) => @first_page_with(lowest))
}

// An older build saved no row for a volume, so there its lowest issue has the page, until
// `keep_first_page` is called.
fn State.first_page_with(self, lowest: Issue) -> FirstPage {
  claim result == (@first_pages.row(lowest.details.volume) else lowest.old_first_page)

  @first_pages.get(lowest.details.volume)
    else lowest.old_first_page
    else panic("a volume's first issue gives its first page")
}

fn State.lowest_issue(self, volume: Int) -> (Text, Issue)? {
  @issues.all_by(it => it.number).under(volume).limit(1).to_list().pop()
}

// Call this before a volume's lowest issue can become another.
pub fn State.keep_first_page(edit self, volume: Int) {
  if @first_page(volume) is some(page) { @first_pages.put(volume, page) }
}

pub fn State.set_first_page(edit self, volume: Int, page: FirstPage) {
  @first_pages.put(volume, page)
}
