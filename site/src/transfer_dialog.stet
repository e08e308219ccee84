// Moving an article to the end of another issue.
import calls
import widgets/dialog { AlertDialog }
import ../../src/articles
import ../../src/board { Entry }
import ../../src/issues { ListedIssue }
import ./article_parts { ArticleHasGone, as_shown }
import ./layout { FormButtons }

// An issue, with the name that it had when it was chosen.
data Target { id: Text, name: Text }

fn target_in(listed: [ListedIssue], id: Str) -> Target? {
  listed.first_where(it => it.id == id).map(it => Target { id, name: it.name })
}

// This stays while its article is out of the issue, so that it forgets nothing if that comes back.
pub view TransferDialog(issue_id: Text, id: Text, entry: Entry?, on.close) {
  live decision = calls.deciding_on(entry.map(it => as_shown(it)))
  live listed = Server.issues.list()
  live others = @listed?.filter(other => other.id != issue_id) else []

  // The list follows other people's changes. The target mustn't, so the latest is suggested once.
  var target: Target? = none

  task suggest {
    run while @target is none and not @others.is_empty()

    @target = @others.last().map(latest => Target { id: latest.id, name: latest.name })
  }

  // An open select may still offer an issue that has been deleted.
  fn pick(picked_id: Text) {
    @target = target_in(@others, picked_id) else Target { id: picked_id, name: "That issue" }
  }

  fn move(to: Target) {
    await Server.articles.transfer(issue_id, id, @decision.seen, to.id, to.name) catch error {
      // They've now been told its new number, and may still send the article there.
      if error.code == "target_renumbered" { @target = target_in(@others, to.id) else to }
      fail error
    }

    await on.close()
  }

  if entry is none { <ArticleHasGone on.close={on.close()}/> }

  code = entry?.details.code else return

  if @listed is none or (@target is none and not @others.is_empty()) { return }

  <AlertDialog aria-label="Choose an issue" on.close={on.close()}>
    <h2>"Move {code} to another issue"</h2>
    if @target is some(to) {
      <form data-never-store="" on.submit={await move(to)}>
        <label>
          "Issue"
          <select value={to.id} on.change={pick(value)}>
            for other in @others { <option value={other.id}>{other.name}</option> }
            if target_in(@others, to.id) is none {
              <option value={to.id}>"{to.name} (deleted)"</option>
            }
          </select>
        </label>
        <p class="muted">"It will go at the end, and keep its editor, stage and count."</p>
        <FormButtons label="Move it" on.cancel={on.close()}/>
      </form>
    } else {
      <p>"There's no other issue yet. Set one up first."</p>
      <footer><button on.click={on.close()}>"Close"</button></footer>
    }
  </AlertDialog>
}
