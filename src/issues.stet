// Listing the journal's issues, and setting them up.
import calls
import server/backend { Tx, User }
import ./issue { Issue }
import ./state { State }

pub type IssueDetails = issue.IssueDetails

pub data ListedIssue { key id: Text, name: Text, details: IssueDetails }

export query list(user: User, db: State) -> List<ListedIssue> {
  db.all_issues(user)
    .map(((id, saved)) => ListedIssue { id, name: saved.details.name(), details: saved.details })
}

export mutation add(user: User, edit db: State, edit tx: Tx, details: IssueDetails) -> Text {
  state.check_manages(tx)
  check_number_is_free(db, user, details)
  db.add_issue(edit tx, Issue(details), "set up the issue, starting at page {details.first_page}")
}

fn check_number_is_free(db: State, user: User, details: IssueDetails) {
  for (_, other) in db.all_issues(user) {
    if other.details.name() == details.name() {
      fail calls.invalid("{details.name()} already exists.", field: "number")
    }
  }
}
