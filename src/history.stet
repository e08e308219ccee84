// Who has done what to an issue.
import server/backend { User }
import ./account
import ./state { State }

pub data HistoryLine { at: Moment, name: Text, summary: Text }

// `older` is the cursor of the next page, if there is one.
pub data HistoryPage { lines: List<HistoryLine>, older: Text? }

const page_size = 40

// The newest page's cursor is "".
export query page(user: User, db: State, issue_id: Text, cursor: Text) -> HistoryPage {
  found = db.history(user, issue_id, cursor, page_size)
  lines = found.items.map(event => HistoryLine {
    at: event.at,
    name: account.name_of(db, event.user_id),
    summary: event.summary,
  })

  HistoryPage { lines, older: found.next }
}
