// Moving an article to the end of another issue.
import calls
import widgets/dialog { AlertDialog }
import ../../src/articles
import ../../src/board { Entry }
import ../../src/issues
import ./article_has_gone { ArticleHasGone }
import ./article_parts { as_shown }
import ./layout { FormButtons }

// This stays open while its article is out of the issue, and `entry` is none. If it closed, it
// would forget what was shown and chosen, and would move an article that came back changed.
pub view TransferDialog(issue_id: Text, id: Text, entry: Entry?, on.close) {
  live decision = calls.deciding_on(entry.map(it => as_shown(it)))
  live destination = destination_from(issue_id)

  fn move(to: Target) {
    await Server.articles.transfer(issue_id, id, @decision.seen, to.id, to.name) catch error {
      // They've now been told its new number, and may still send the article there.
      if error.code == "target_renumbered" { @destination.accept_new_name(to) }
      fail error
    }

    await on.close()
  }

  if entry is some(moving) {
    if not @destination.is_loading {
      <AlertDialog aria-label="Choose an issue" on.close={on.close()}>
        <h2>"Move {moving.details.code} to another issue"</h2>
        if @destination.chosen is some(to) {
          <form data-never-store="" on.submit={await move(to)}>
            <TargetField
              chosen={to}
              others={@destination.others}
              on.pick={@destination.pick(value)}
            />
            <p class="muted">"It will go at the end, and keep its editor, stage and count."</p>
            <FormButtons label="Move it" on.cancel={on.close()}/>
          </form>
        } else {
          <NoOtherIssue on.close={on.close()}/>
        }
      </AlertDialog>
    }
  } else {
    <ArticleHasGone on.close={on.close()}/>
  }
}

view TargetField(chosen: Target, others: [Target], on.pick: Text) {
  <label>
    "Issue"
    <select value={chosen.id} on.change={on.pick(value)}>
      for other in others { <option value={other.id}>{other.name}</option> }

      // Without this, the field would show another issue than the one that's chosen.
      if not others.any(it => it.id == chosen.id) {
        <option value={chosen.id}>"{chosen.name} (deleted)"</option>
      }
    </select>
  </label>
}

view NoOtherIssue(on.close) {
  <p>"There's no other issue yet. Set one up first."</p>
  <footer><button on.click={on.close()}>"Close"</button></footer>
}

// ## Keeping the destination

// The `name` of one that's chosen is what it was called then, so that the server can refuse an
// issue that has been renumbered since.
data Target { key id: Text, name: Text }

// The `others` follow other people's changes, and the one that's `chosen` doesn't. If it did,
// setting up or deleting an issue would send the article to one that nobody chose.
helper destination_from(issue_id: Text) {
  var target: Target? = none
  live listed = Server.issues.list()

  pub live others: List<Target> =
    @listed?.filter(it => it.id != issue_id).map(it => Target { id: it.id, name: it.name }) else []

  pub live chosen = @target
  pub live is_loading = @listed is none or (@target is none and not @others.is_empty())

  task suggest_latest {
    run while @target is none and not @others.is_empty()

    @target = @others.last()
  }

  // An open select may still offer an issue that has been deleted.
  pub fn pick(id: Text) {
    @target = @others.first_where(it => it.id == id) else Target { id, name: "That issue" }
  }

  pub fn accept_new_name(renumbered: Target) {
    @target = @others.first_where(it => it.id == renumbered.id) else renumbered
  }
}
