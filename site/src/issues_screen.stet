// The first screen, which lists the journal's issues.
import ../../src/account
import ../../src/board { Board }
import ../../src/issues { ListedIssue }
import ../../src/sample
import ./board_screen { subtitle }
import ./dates { PressCountdown }
import ./issue_forms { NewIssueDialog }
import ./layout { Shell }
import ./page_strip { PageStrip }

view IssuesScreen() at "/" in Shell {
  live me = await Server.account.me()
  live listed = await Server.issues.list()
  live boards = await Server.board.in_production()
  live complete = @listed.filter(issue => issue.is_complete).reversed()
  live volumes = Set.of(@listed.map(issue => issue.details.volume)).into_list().reversed()
  var is_adding = false

  <title>"Issues"</title>
  <header>
    <hgroup>
      <h1>"Issues"</h1><p>"How far each can be numbered, and what it's waiting for."</p>
    </hgroup>
    if @me.may_manage {
      <button class="primary" on.click={@is_adding = true}>"New issue"</button>
    }
  </header>
  if @listed.is_empty() { <NoIssues may_manage={@me.may_manage}/> }
  if not @volumes.is_empty() {
    <div class="row">
      <span class="muted">"Whole volumes"</span>
      for number in @volumes key number {
        <a class="button small" href="/volumes/{number}">"Vol. {number}"</a>
      }
    </div>
  }
  for issue in @boards { <IssueCard issue={issue}/> }
  if not @complete.is_empty() {
    <section>
      <h2>"Fully released"</h2>
      <ul class="list">
        for issue in @complete { <CompleteIssue issue={issue}/> }
      </ul>
    </section>
  }
  if @is_adding {
    <NewIssueDialog listed={@listed} on.close={@is_adding = false}/>
  }
}

view IssueCard(issue: Board) {
  <div class="card stack issue-card">
    <div class="row">
      <h2><a href="/issues/{issue.id}">{issue.name}</a></h2>
      <PressCountdown issue={issue}/>
      if not issue.releasable.is_empty() {
        <span class="badge standing is-ready">"{issue.releasable.size} ready to release"</span>
      }
      <span class="muted end">{subtitle(issue)}</span>
    </div>
    if not issue.entries.is_empty() { <PageStrip entries={issue.entries} is_small={true}/> }
    <p>
      if issue.hold_up is some(hold_up) {
        blocker = hold_up.blocker.details
        "Held up by " <strong class="danger code">{blocker.code}</strong>
        ", “{blocker.title}”, with "
        <strong>{hold_up.finished.with_noun("finished article", "finished articles")}</strong>
        " behind it."
      } else if issue.entries.is_empty() {
        "It has no articles yet."
      } else {
        "Every count is firm."
      }
      if issue.hold is some(hold) { " {hold.reason()}" }
    </p>
  </div>
}

view CompleteIssue(issue: ListedIssue) {
  <li>
    <a class="grow" href="/issues/{issue.id}">{issue.name}</a>
    <span class="muted">
      "{issue.article_count.with_noun("article", "articles")}, {issue.span?.phrase() else ""}"
    </span>
  </li>
}

view NoIssues(may_manage: Bool) {
  <div class="empty">
    <h2>"There are no issues yet"</h2>
    if may_manage {
      <p>
        "Set up your first, or try the app on a made-up Volume 1. Its released pages stay for good, as real ones do."
      </p>
      <button on.click={await Server.sample.load()}>"Load sample issues"</button>
    } else {
      <p>"They'll be listed here once the managing editor has set one up."</p>
    }
  </div>
}
