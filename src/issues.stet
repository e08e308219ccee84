// Listing the journal's issues, and setting them up.
import calls { Edit, Seen }
import server/backend { Tx, User }
import ../share/terms { Span }
import ./issue { Issue }
import ./issue_details { FirstPage, IssueDetails }
import ./state { State }

pub data ListedIssue {
  key id: Text,
  name: Text,
  details: IssueDetails,
  article_count: Int,
  span: Span?,
  is_complete: Bool,
}

export query list(user: User, db: State) -> List<ListedIssue> {
  db.all_volumes(user).flat_map(volume => volume.issues.map(it => ListedIssue {
    id: it.id,
    name: it.saved.details.name(),
    details: it.saved.details,
    article_count: it.saved.articles.size,
    span: terms.join(it.spans),
    is_complete: it.saved.is_complete(),
  }))
}

// Only a volume's first issue comes with a first page.
export mutation add(
  user: User,
  edit db: State,
  edit tx: Tx,
  details: IssueDetails,
  first_page: FirstPage?,
) -> Text {
  state.check_manages(tx)
  check_number_is_free(db, user, details)
  typed = first_page.map(now => NewFirstPage { was: none, now })
  volume_start = first_page_to_save(db, user, details.volume, typed)
  start = if first_page is some(page) { ", starting at page {page}" } else { "" }
  db.add_issue(edit tx, Issue(details), volume_start, "set up the issue{start}")
}

// A volume's first page as someone saw it, and as they typed it. It `was` none if the volume had no
// issues. This isn't among an issue's details, so that a shift can't stop an edit of those.
pub data NewFirstPage { was: FirstPage?, now: FirstPage }

export mutation update(
  user: User,
  edit db: State,
  edit tx: Tx,
  id: Text,
  change: Edit<IssueDetails>,
  first_page: NewFirstPage?,
) -> IssueDetails {
  claim if succeeds { db.saved_issue(id)?.details == result }
  claim db.saved_issue(id)?.articles == (old db).saved_issue(id)?.articles
  claim db.saved_issue(id)?.released == (old db).saved_issue(id)?.released
  claim db.changed_only_issue(old db, id)

  var saved = db.issue_to_manage(tx, id)
  details = change.over(saved.details)
  if first_page is not none {
    saved.check_has_no_release()
    check_is_lowest(db, user, id, details)
  }

  is_same_page = first_page is none or first_page?.now == db.first_page(user, details.volume)
  if details == saved.details and is_same_page { return details }

  if details.name() != saved.details.name() { check_number_is_free(db, user, details) }
  saved.describe(details)
  volume_start = first_page_to_save(db, user, details.volume, first_page)
  start = if first_page is some(typed) { ", from page {typed.now}" } else { "" }
  press = if details.press_date is some(day) { "press date {day}" } else { "no press date" }
  summary = "made this {details.name()}{start}, with {press}"
  db.save_details(edit tx, id, saved, volume_start, summary)
  details
}

fn check_is_lowest(db: State, user: User, id: Str, details: IssueDetails) {
  in_volume = db.issues_in_volume(user, details.volume)
  if in_volume.any(((other_id, other)) => other_id != id and other.details.precedes(details)) {
    fail calls.invalid(
      "{details.name()} follows on from the lower numbers, so its first page can't be set."
    )
  }
}

// Returns the page that was typed for a volume, or else the one that it has.
fn first_page_to_save(db: State, user: User, volume: Int, typed: NewFirstPage?) -> FirstPage {
  current = db.first_page(user, volume)
  if typed is some(page) and current is some(other) and page.was != other {
    fail calls.invalid("Vol. {volume} starts on page {other} now, so nothing was saved.")
      .with_code("first_page_changed")
  }

  typed?.now else current else fail calls.invalid("Enter the page that Vol. {volume} starts on.")
}

// Only an empty issue can go, so an out-of-date screen can't delete anyone's work.
export mutation delete(edit db: State, edit tx: Tx, id: Text, seen: Seen<IssueDetails>) {
  claim if succeeds {
    (old db).saved_issue(id) is some(was) and was.articles.is_empty() and was.details == seen.value
  }

  // Its list of removed articles goes with it, and no other issue's does.
  claim if succeeds {
    every article_id: Text {
      db.saved_removal(article_id)
        == (if (old db).saved_removal(article_id)?.issue_id == id {
          none
        } else {
          (old db).saved_removal(article_id)
        })
    }
  }

  claim db.changed_only_issue(old db, id)

  saved = db.issue_to_manage(tx, id)
  if not saved.articles.is_empty() {
    fail calls.invalid("This issue has articles in it, so it can't be deleted.")
  }

  seen.check_unchanged(saved.details)
  db.remove_issue(edit tx, id, "deleted {saved.details.name()}")
}

fn check_number_is_free(db: State, user: User, details: IssueDetails) {
  db.check_is_open(user, details)
  if db.issue_numbered(user, details.volume, details.number) is not none {
    fail calls.invalid("{details.name()} already exists.")
  }
}

// Where the issue before ends. That can change until all of it is released.
pub data Previous { name: Text, last_page: Int, is_final: Bool }

// Where the issue after starts. That can change until its first release.
pub data Next { name: Text, first_page: Int, is_fixed: Bool }

pub data Neighbors { previous: Previous?, next: Next? }

// The nearest issues of the same volume that have any pages. Their numbers needn't be adjacent.
export query neighbors(user: User, db: State, id: Text) -> Neighbors {
  (volume, at) = db.volume_of(user, id)
  Neighbors {
    previous: volume.issues[..at].last_where(it => not it.spans.is_empty()).map(it => Previous {
      name: it.saved.details.name(),
      last_page: it.spans[it.spans.size - 1].last,
      is_final: it.saved.is_complete(),
    }),
    next: volume.issues[at + 1..].first_where(it => not it.spans.is_empty()).map(it => Next {
      name: it.saved.details.name(),
      first_page: it.first_page,
      is_fixed: it.saved.has_release(),
    }),
  }
}
