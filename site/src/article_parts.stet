// The pieces that describe an article, wherever it's listed.
import ../../share/terms { Stage, Standing }
import ../../src/board { Entry, Report }

pub view StandingBadge(standing: Standing) {
  <span class="badge standing is-{standing.name}">{standing.label}</span>
}

pub view StageMeter(stage: Stage) {
  <div class="stage">
    {stage.label}
    <span class="steps" aria-hidden="true">
      for step in Stage.all key step { <i class.done={Int(step) <= Int(stage)}></i> }
    </span>
  </div>
}

pub fn count_label(report: Report) -> Text {
  pages = report.pages.with_noun("page", "pages")
  if report.is_firm { "{pages}, firm" } else { "About {pages}" }
}

// Page numbers that rest on an estimate are marked, so that nobody quotes them.
pub fn pages_label(entry: Entry) -> Text {
  if entry.standing is :released | :ready { entry.span.label() } else { "~{entry.span.label()}" }
}
