// Setting up an issue, and changing or deleting it.
import calls { Edit }
import editing { Draft }
import router
import widgets/dialog { AlertDialog }
import ../../src/board { Board }
import ../../src/issue_details { FirstPage, IssueDetails, Serial }
import ../../src/issues { ListedIssue, NewFirstPage }
import ./layout { Field, FormButtons }

// Suggests the issue that would follow `latest`.
fn suggest(edit draft: Draft<IssueDetails>, latest: ListedIssue?) {
  previous = latest else return
  draft.volume.set(previous.details.volume)
  if Serial.of(previous.details.number + 1) is some(number) { draft.number.set(number) }
}

// Whether the volume that's typed has no issues, so that it needs a first page.
fn starts_volume(draft: Draft<IssueDetails>, listed: [ListedIssue]) -> Bool {
  not listed.any(it => it.details.volume == draft.volume.value())
}

pub view NewIssueDialog(listed: [ListedIssue], on.close) {
  var draft = Draft<IssueDetails>.blank().preset((edit blank) => suggest(edit blank, listed.last()))

  <AlertDialog aria-label="Set up an issue" on.close={on.close()}>
    <h2>"Set up an issue"</h2>
    <form
      edits={edit @draft}
      key={1}
      on.submit={
        id = await Server.issues.add(form)
        router.push("/issues/{id}")
      }
    >
      <IssueFields details={edit @draft}>
        if starts_volume(@draft, listed) {
          <Field label="First page" name="first_page" inputmode="numeric" required/>
        } else {
          <FollowsOn/>
        }
      </IssueFields>
      <FormButtons label="Create issue" on.cancel={on.close()}/>
    </form>
  </AlertDialog>
}

// Returns none unless this is its volume's lowest issue.
fn volume_first_page(issue: Board) -> FirstPage? {
  if issue.is_lowest { FirstPage.of(issue.first_page) } else { none }
}

// The "First page" field of an issue that's being edited. It starts out with `shown`, and what's
// typed takes the place of `replaces`, which is none for a new volume.
data FirstPageField { shown: Size, replaces: FirstPage? }

// Returns none if the issue follows on from a lower number. `seen` is what `volume_first_page` gave
// when the form opened, so that a new lowest issue doesn't take the field away.
fn first_page_field(
  issue: Board,
  draft: Draft<IssueDetails>,
  listed: List<ListedIssue>?,
  seen: FirstPage?,
) -> FirstPageField? {
  current = volume_first_page(issue)
  shown: Size = current else seen else issue.first_page
  if listed is some(all) and starts_volume(draft, all) {
    return FirstPageField { shown, replaces: none }
  }

  if draft.volume.value() != issue.details.volume { return none }
  FirstPageField { shown, replaces: try (seen else current) }
}

// A first page that's left alone isn't sent, so a shift can't stop the rest from being saved.
fn FirstPageField.to_send(self, typed: FirstPage) -> NewFirstPage? {
  if @replaces is not none and typed == @shown { return none }
  NewFirstPage { was: @replaces, now: typed }
}

pub view EditIssueDialog(issue: Board, on.close) {
  var draft = Draft.of(issue.details)
  live decision = calls.deciding_on(issue.details)

  // A release that comes while the form is open doesn't lock it, so that typing can be taken back.
  var is_locked = issue.entries.any(entry => entry.standing is :released)

  var seen_first_page = volume_first_page(issue)
  live listed = Server.issues.list()
  live page_field = first_page_field(issue, @draft, @listed, @seen_first_page)

  action save(change: Edit<IssueDetails>, first_page: FirstPage?) {
    skip if running

    typed = if first_page is some(page) { @page_field?.to_send(page) } else { none }
    await Server.issues.update(issue.id, change, typed) catch error {
      // They've now been told of anyone else's first page, and may save over it.
      if error.code == "first_page_changed" { @seen_first_page = volume_first_page(issue) }
      fail error
    }

    await on.close()
  }

  action delete() {
    skip if running

    question = "Delete {issue.name}?"
    detail = "Any articles that were removed from it can't be put back after that."
    if await dialog.confirm(question, detail, accept: "Delete it", is_destructive: true) {
      await Server.issues.delete(issue.id, @decision.seen)
      router.replace("/")
    }
  }

  <AlertDialog aria-label="Edit the issue" on.close={on.close()}>
    <h2>"Edit {issue.name}"</h2>
    <form edits={edit @draft} key={issue.id} on.submit={save(form)}>
      if @is_locked {
        <p class="alert">"Pages have been released, so only the press date can change."</p>
      }
      <IssueFields details={edit @draft} is_locked={@is_locked}>
        if @is_locked {
          <Field label="First page" value={issue.first_page} disabled/>
        } else if @page_field is some(field) {
          <Field
            label="First page"
            name="first_page"
            inputmode="numeric"
            value={field.shown}
            required
          />
        } else {
          <FollowsOn/>
        }
      </IssueFields>
      if issue.entries.is_empty() {
        <div>
          <button type="button" class="link danger" on.click={delete()}>"Delete this issue"</button>
        </div>
      }
      <FormButtons label="Save" on.cancel={on.close()}/>
    </form>
  </AlertDialog>
}

view IssueFields(edit details: Draft<IssueDetails>, children: view(), is_locked: Bool = false) {
  <div class="field-pair">
    <Field
      label="Volume"
      inputmode="numeric"
      value={edit @details.volume}
      disabled={is_locked}
      required
    />
    <Field
      label="Number"
      inputmode="numeric"
      value={edit @details.number}
      disabled={is_locked}
      required
    />
    children()
    <Field label="Press date" type="date" value={edit @details.press_date}/>
  </div>
}

view FollowsOn() {
  <p class="muted follows-on">"Its first page comes from its place in the volume."</p>
}
