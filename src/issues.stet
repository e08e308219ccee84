// Listing the journal's issues, and setting them up.
import calls
import server/backend { Tx, User }
import ./issue { Issue }
import ./state { State }

pub type IssueDetails = issue.IssueDetails

pub data ListedIssue { key id: Text, name: Text, details: IssueDetails }

export query list(user: User, db: State) -> List<ListedIssue> {
  db.all_issues(user)
    .map(((id, saved)) => ListedIssue { id, name: saved.details.name(), details: saved.details })
}

export mutation add(user: User, edit db: State, edit tx: Tx, details: IssueDetails) -> Text {
  state.check_manages(tx)
  id = tx.new_id()
  check_number_is_free(db, user, id, details)
  db.add_issue(id, Issue(details))
  id
}

fn check_number_is_free(db: State, user: User, id: Str, details: IssueDetails) {
  for (other_id, other) in db.all_issues(user) {
    if other_id != id and other.details.name() == details.name() {
      fail calls.invalid("{details.name()} already exists.", field: "number")
    }
  }
}
