// Setting up an issue, and changing or deleting it.
import calls
import editing { Draft }
import router
import widgets/dialog { AlertDialog }
import ../../src/board { Board }
import ../../src/issues { FirstPage, IssueDetails, ListedIssue, Serial }
import ./layout { Field, FormButtons }

// Suggests the issue that would follow `latest`.
fn suggest(edit draft: Draft<IssueDetails>, latest: ListedIssue?) {
  previous = latest else return
  draft.volume.set(previous.details.volume)
  if Serial.of(previous.details.number + 1) is some(number) { draft.number.set(number) }
  if previous.span is some(span) and FirstPage.of(span.last + 1) is some(page) {
    draft.first_page.set(page)
  }
}

pub view NewIssueDialog(latest: ListedIssue?, on.close) {
  var draft = Draft<IssueDetails>.blank().preset((edit blank) => suggest(edit blank, latest))

  <AlertDialog aria-label="Set up an issue" on.close={on.close()}>
    <h2>"Set up an issue"</h2>
    <form
      edits={edit @draft}
      key={1}
      on.submit={
        id = await Server.issues.add(form)
        router.push("/issues/{id}")
      }
    >
      <IssueFields details={edit @draft}/>
      <FormButtons label="Create issue" on.cancel={on.close()}/>
    </form>
  </AlertDialog>
}

pub view EditIssueDialog(issue: Board, on.close) {
  var draft = Draft.of(issue.details)
  live decision = calls.deciding_on(issue.details)

  // A release that comes while the form is open doesn't lock it, so that typing can be taken back.
  var is_locked = issue.entries.any(entry => entry.standing is :released)

  action delete() {
    skip if running

    if await dialog.confirm("Delete {issue.name}?", accept: "Delete it", is_destructive: true) {
      await Server.issues.delete(issue.id, @decision.seen)
      router.replace("/")
    }
  }

  <AlertDialog aria-label="Edit the issue" on.close={on.close()}>
    <h2>"Edit {issue.name}"</h2>
    <form
      edits={edit @draft}
      key={issue.id}
      on.submit={
        await Server.issues.update(issue.id, form)
        on.close()
      }
    >
      if @is_locked {
        <p class="alert">"Pages have been released, so only the press date can change."</p>
      }
      <IssueFields details={edit @draft} is_locked={@is_locked}/>
      if issue.entries.is_empty() {
        <div>
          <button type="button" class="link danger" on.click={delete()}>"Delete this issue"</button>
        </div>
      }
      <FormButtons label="Save" on.cancel={on.close()}/>
    </form>
  </AlertDialog>
}

view IssueFields(edit details: Draft<IssueDetails>, is_locked: Bool = false) {
  <div class="field-pair">
    <Field
      label="Volume"
      inputmode="numeric"
      value={edit @details.volume}
      disabled={is_locked}
      required
    />
    <Field
      label="Number"
      inputmode="numeric"
      value={edit @details.number}
      disabled={is_locked}
      required
    />
    <Field
      label="First page"
      inputmode="numeric"
      value={edit @details.first_page}
      disabled={is_locked}
      required
    />
    <Field label="Press date" type="date" value={edit @details.press_date}/>
  </div>
}
