// One issue's status board.
import icons { Icon }
import locale
import widgets/tabs
import ../../src/board { Board }
import ../../src/plan
import ./board_dialogs { BoardDialog, OpenDialog }
import ./contents { Contents }
import ./dates { PressCountdown }
import ./gap_warnings { GapWarnings }
import ./history_list { HistoryList }
import ./hold_up { HoldUpPanel }
import ./labels { first_page_label }
import ./layout { Shell }
import ./page_strip { PageStrip, StripLegend }
import ./removed_list { RemovedList }
import ./running_order { RunningOrder }
import ./volume_blocker { VolumeNotice }

table Section | label: Str {
  order       | "Running order"
  contents    | "Contents"
  history     | "History"
}

view BoardScreen(id: Text, edit show: Section = :order) at "/issues/{id}" in Shell {
  live issue = await Server.board.get(id)
  live outlook = await Server.plan.around(id)
  live removed = await Server.board.removed(id)
  var open: OpenDialog? = none

  <title>{@issue.name}</title>
  <header>
    <hgroup>
      <h1>{@issue.name}</h1>
      <p class="row"><span>{subtitle(@issue)}</span><PressCountdown issue={@issue}/></p>
    </hgroup>
    <div class="row no-print">
      <a class="button ghost" href="/volumes/{@issue.details.volume}">
        <Icon name={icons.library}/>"All of Vol. {@issue.details.volume}"
      </a>
      if @issue.may_manage {
        <button class="ghost" on.click={@open = :issue}>"Edit issue"</button>
        <button on.click={@open = :new_article}><Icon name={icons.plus}/>"Add article"</button>
        <button class="primary" disabled={@issue.releasable.is_empty()} on.click={@open = :release}>
          "Preview release"
        </button>
      }
    </div>
  </header>
  <VolumeNotice issue={@issue} outlook={@outlook}/>
  <GapWarnings issue={@issue}/>
  if @issue.entries.is_empty() {
    <p class="empty">
      "This issue has no articles yet. The managing editor adds them, in running order."
    </p>
  } else {
    <div>
      <PageStrip entries={@issue.entries} is_on_hold={@issue.hold is not none}/>
      <StripLegend entries={@issue.entries}/>
    </div>
    <HoldUpPanel issue={@issue} outlook={@outlook} on.preview_move={@open = :move_blocker}/>
  }
  <tabs.Tabs
    id="sections"
    class="no-print"
    aria-label="Sections"
    items={Section.all}
    selected={@show}
    on.select={@show = value}
  >
    view label(section) { {section.label} }
  </tabs.Tabs>
  <tabs.Panel id="sections">
    match @show {
      :order => {
        <RunningOrder issue={@issue} on.open={@open = value}/>
        <RemovedList issue={@issue} removed={@removed}/>
      }
      :contents => <Contents issue={@issue}/>
      :history => <HistoryList issue_id={id}/>
    }
  </tabs.Panel>
  if @open is some(open) {
    <BoardDialog issue={@issue} outlook={@outlook} open={open} on.close={@open = none}/>
  }
}

pub fn subtitle(issue: Board) -> Text {
  page_count = issue.entries.sum(entry => entry.span.page_count())
  var parts: List<Text> = [
    issue.entries.size.with_noun("article", "articles"),
    "{page_count.with_noun("page", "pages")} from page {first_page_label(issue)}",
  ]
  if issue.details.press_date is some(day) { parts.push("Press date {locale.date(day)}") }
  parts.join(" · ")
}
