// The first screen, which lists the journal's issues.
import ../../src/account
import ../../src/issues
import ../../src/sample
import ./issue_forms { NewIssueDialog }
import ./layout { Shell }

view IssuesScreen() at "/" in Shell {
  live me = await Server.account.me()
  live listed = await Server.issues.list()
  var is_adding = false

  <title>"Issues"</title>
  <header>
    <h1>"Issues"</h1>
    if @me.may_manage {
      <button class="primary" on.click={@is_adding = true}>"New issue"</button>
    }
  </header>
  if @listed.is_empty() { <NoIssues may_manage={@me.may_manage}/> }
  for issue in @listed { <h3><a href="/issues/{issue.id}">{issue.name}</a></h3> }
  if @is_adding { <NewIssueDialog on.close={@is_adding = false}/> }
}

view NoIssues(may_manage: Bool) {
  <div class="empty">
    <h2>"There are no issues yet"</h2>
    if may_manage {
      <p>
        "Set up your first, or try the app on a made-up Volume 1. Its released pages stay for good, as real ones do."
      </p>
      <button on.click={await Server.sample.load()}>"Load sample issues"</button>
    } else {
      <p>"They'll be listed here once the managing editor has set one up."</p>
    }
  </div>
}
