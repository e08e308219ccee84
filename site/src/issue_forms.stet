// Setting up an issue.
import editing { Draft }
import router
import widgets/dialog { AlertDialog }
import ../../src/issues { IssueDetails }
import ./layout { Field, FormButtons }

pub view NewIssueDialog(on.close) {
  var draft = Draft<IssueDetails>.blank()

  <AlertDialog aria-label="Set up an issue" on.close={on.close()}>
    <h2>"Set up an issue"</h2>
    <form
      edits={edit @draft}
      key={1}
      on.submit={
        id = await Server.issues.add(form)
        router.push("/issues/{id}")
      }
    >
      <IssueFields details={edit @draft}/>
      <FormButtons label="Create issue" on.cancel={on.close()}/>
    </form>
  </AlertDialog>
}

view IssueFields(edit details: Draft<IssueDetails>) {
  <div class="field-pair">
    <Field label="Volume" inputmode="numeric" value={edit @details.volume} required/>
    <Field label="Number" inputmode="numeric" value={edit @details.number} required/>
    <Field label="First page" inputmode="numeric" value={edit @details.first_page} required/>
    <Field label="Press date" type="date" value={edit @details.press_date}/>
  </div>
}
