// The first screen, which lists the journal's issues.
import ../../src/account
import ../../src/issues
import ./issue_forms { NewIssueDialog }
import ./layout { Shell }

view IssuesScreen() at "/" in Shell {
  live me = await Server.account.me()
  live listed = await Server.issues.list()
  var is_adding = false

  <title>"Issues"</title>
  <header>
    <h1>"Issues"</h1>
    if @me.may_manage {
      <button class="primary" on.click={@is_adding = true}>"New issue"</button>
    }
  </header>
  if @listed.is_empty() { <p class="empty">"There are no issues yet."</p> }
  for issue in @listed { <h3><a href="/issues/{issue.id}">{issue.name}</a></h3> }
  if @is_adding { <NewIssueDialog on.close={@is_adding = false}/> }
}
