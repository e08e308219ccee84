// An editor's own articles, with those that hold others up first.
import extra/data_table
import ../../src/desk { DeskItem }
import ./article_parts { StageMeter, StandingBadge }
import ./dates { FirmBy }
import ./labels { count_label }
import ./layout { Shell }
import ./report_form { ReportDialog }

view DeskScreen() at "/desk" in Shell {
  live items = await Server.desk.mine()
  live columns = [
    data_table.column("entry.details.title", "Article", cell_class: "wrap", also_shows: [
      "entry.details.code",
    ]),
    data_table.column("issue_name", "Issue", filter: true),
    data_table.column("entry.report.stage", "Stage"),
    data_table.column("count", "Count", has_data: false),
    data_table.column("entry.standing", "Numbering"),
    data_table.actions_column("Report", width: 96),
  ]
  live table = data_table.table(@items, item => item.entry.id, @columns)
  var opened: DeskItem? = none

  <title>"My desk"</title>
  <header>
    <hgroup>
      <h1>"My desk"</h1>
      <p>"Your articles, and those with no editor. Any that block a volume come first."</p>
    </hgroup>
  </header>
  <data_table.DataTable table={@table} label="My articles" empty="There's nothing on your desk.">
    view cell(item, field) {
      <DeskCell item={item} field={field} on.report={@opened = item}/>
    }
  </data_table.DataTable>
  if @opened is some(opened) {
    // If the article leaves this desk meanwhile, the form stays, and saving it says what happened.
    item = @items.first_where(it => it.entry.id == opened.entry.id) else opened
    <ReportDialog
      key={item.entry.id}
      issue_id={item.issue_id}
      entry={item.entry}
      on.close={@opened = none}
    />
  }
}

view DeskCell(item: DeskItem, field: Str, on.report) {
  live details = item.entry.details
  live report = item.entry.report

  match field {
    "entry.details.title" => <div class="two-lines">
      <strong>{@details.title}</strong>
      <small class="muted">
        <span class="code">{@details.code}</span> if item.entry.editor is none { " · No editor" }
      </small>
    </div>
    "issue_name" => <a href="/issues/{item.issue_id}">{item.issue_name}</a>
    "entry.report.stage" => <StageMeter stage={@report.stage}/>
    "count" => <div class="two-lines">
      <span class="count">{count_label(@report)}</span>
      <FirmBy day={@report.firm_by} press_date={item.press_date}/>
    </div>
    "entry.standing" => <div class="two-lines">
      <StandingBadge standing={item.entry.standing}/>
      if item.frees > 0 {
        <small class="frees danger">"A firm count frees {item.frees} more"</small>
      }
    </div>
    else => <button class="small" aria-label="Report on {@details.code}" on.click={on.report()}>
      "Report"
    </button>
  }
}
