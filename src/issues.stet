// Listing the journal's issues, and setting them up.
import calls { Edit, Seen }
import server/backend { Tx, User }
import ../share/terms { Span }
import ./issue { Issue }
import ./state { State }

pub type FirstPage = issue.FirstPage
pub type IssueDetails = issue.IssueDetails
pub type Serial = issue.Serial

pub data ListedIssue {
  key id: Text,
  name: Text,
  details: IssueDetails,
  article_count: Int,
  span: Span?,
  is_complete: Bool,
}

export query list(user: User, db: State) -> List<ListedIssue> {
  db.all_issues(user).map(((id, saved)) => ListedIssue {
    id,
    name: saved.details.name(),
    details: saved.details,
    article_count: saved.articles.size,
    span: terms.join(saved.spans()),
    is_complete: saved.is_complete(),
  })
}

export mutation add(user: User, edit db: State, edit tx: Tx, details: IssueDetails) -> Text {
  state.check_manages(tx)
  check_number_is_free(db, user, details)
  db.add_issue(edit tx, Issue(details), "set up the issue, starting at page {details.first_page}")
}

export mutation update(
  user: User,
  edit db: State,
  edit tx: Tx,
  id: Text,
  change: Edit<IssueDetails>,
) -> IssueDetails {
  claim if succeeds { db.saved_issue(id)?.details == result }
  claim db.saved_issue(id)?.articles == (old db).saved_issue(id)?.articles
  claim db.saved_issue(id)?.released == (old db).saved_issue(id)?.released
  claim db.changed_only_issue(old db, id)

  var saved = db.issue_to_manage(tx, id)
  details = change.over(saved.details)
  if details == saved.details { return details }

  if details.name() != saved.details.name() { check_number_is_free(db, user, details) }
  saved.describe(details)
  press = if details.press_date is some(day) { "press date {day}" } else { "no press date" }
  db.save_issue(
    edit tx,
    id,
    saved,
    "made this {details.name()}, from page {details.first_page}, with {press}",
  )
  details
}

// Only an empty issue can go, so an out-of-date screen can't delete anyone's work.
export mutation delete(edit db: State, edit tx: Tx, id: Text, seen: Seen<IssueDetails>) {
  claim if succeeds {
    (old db).saved_issue(id) is some(was) and was.articles.is_empty() and was.details == seen.value
  }

  claim db.changed_only_issue(old db, id)

  saved = db.issue_to_manage(tx, id)
  if not saved.articles.is_empty() {
    fail calls.invalid("This issue has articles in it, so it can't be deleted.")
  }

  seen.check_unchanged(saved.details)
  db.remove_issue(edit tx, id, "deleted {saved.details.name()}")
}

fn check_number_is_free(db: State, user: User, details: IssueDetails) {
  db.check_is_open(user, details)
  if db.issue_numbered(user, details.volume, details.number) is not none {
    fail calls.invalid("{details.name()} already exists.")
  }
}

// Where the issue before ends. That can change until all of it is released.
pub data Previous { name: Text, last_page: Int, is_final: Bool }

// Where the issue after starts. That can change until its first release.
pub data Next { name: Text, first_page: Int, is_fixed: Bool }

pub data Neighbors { previous: Previous?, next: Next? }

// The nearest issues of the same volume that have any pages. Their numbers needn't be adjacent.
export query neighbors(user: User, db: State, id: Text) -> Neighbors {
  details = copy db.issue(user, id).details
  printed = db.issues_in_volume(user, details.volume)
    .filter_map(((_, it)) => if it.articles.is_empty() { none } else { some(copy it) })
  Neighbors {
    previous: printed.last_where(it => it.details.number < details.number).map(it => Previous {
      name: it.details.name(),
      last_page: it.spans()[it.articles.size - 1].last,
      is_final: it.is_complete(),
    }),
    next: printed.first_where(it => it.details.number > details.number).map(it => Next {
      name: it.details.name(),
      first_page: it.details.first_page,
      is_fixed: not it.released.is_empty(),
    }),
  }
}
