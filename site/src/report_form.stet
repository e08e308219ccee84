// Where an editor gives an article's stage and page count, and says whether that's firm.
import editing { Draft }
import widgets/dialog { AlertDialog }
import ../../share/terms { Stage }
import ../../src/board { Entry }
import ../../src/reports
import ./layout { Field, FormButtons }

pub view ReportDialog(issue_id: Text, entry: Entry, on.close) {
  var draft = Draft.of(entry.report)

  // This doesn't follow a release that comes while the form is open, since the person has to be
  // able to take back a count that they've typed.
  var is_locked = entry.standing is :released

  // A firm count hides the date, which would still stop the form if it couldn't be read.
  fn drop_unreadable_date() {
    if @draft.firm_by.value() is none { @draft.firm_by.set(none) }
  }

  <AlertDialog class="roomy" aria-label="Report" on.close={on.close()}>
    <hgroup>
      <h2>"Report on " <span class="code">{entry.details.code}</span></h2>
      <p>{entry.details.title}</p>
    </hgroup>
    <form
      edits={edit @draft}
      key={entry.id}
      on.submit={
        await Server.reports.save(issue_id, entry.id, form)
        on.close()
      }
    >
      if entry.standing is :released {
        <p class="alert">"It has been released as {entry.span.phrase()}, so its count is final."</p>
      }
      <div class="field-pair">
        <label>
          "Stage"
          <select value={edit @draft.stage}>
            for stage in Stage.all key stage { <option value={stage}>{stage.label}</option> }
          </select>
        </label>
        <Field
          label="Page count"
          inputmode="numeric"
          value={edit @draft.pages}
          disabled={@is_locked}
          required
        />
      </div>
      <label>
        <input
          type="checkbox"
          role="switch"
          checked={edit @draft.is_firm}
          on.change={if checked { drop_unreadable_date() }}
          disabled={@is_locked}
        />
        "This count is firm"
      </label>
      if @draft.is_firm.value() != true {
        <Field label="Expected to be firm by" type="date" value={edit @draft.firm_by}/>
      }
      <div>
        <label>
          "Note"
          <textarea value={edit @draft.note} placeholder="What is it waiting for?"></textarea>
        </label>
      </div>
      <FormButtons label="Save report" on.cancel={on.close()}/>
    </form>
  </AlertDialog>
}
