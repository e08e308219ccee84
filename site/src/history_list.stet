// Who has done what to an issue, newest first.
import avatar { Avatar }
import widgets/relative_time { RelativeTime }
import ../../src/history

pub view HistoryList(issue_id: Text) {
  var cursor = ""
  live found = Server.history.page(issue_id, @cursor)

  page = @found else return

  <ul class="list history">
    for i, line in page.lines key i {
      <li>
        <Avatar name={line.name}/>
        <p class="grow"><strong>{line.name}</strong> " {line.summary}"</p>
        <RelativeTime class="muted" at={line.at} is_past={true}/>
      </li>
    }
  </ul>
  <div class="row">
    if not @cursor.is_empty() { <button on.click={@cursor = ""}>"Newest"</button> }
    if page.older is some(older) {
      <button class="end" on.click={@cursor = older}>"Older"</button>
    }
  </div>
}
