// The pieces that describe an article, wherever it's listed.
import ../../share/terms { Stage, Standing }
import ../../src/articles { ShownArticle }
import ../../src/board { Board, Entry }

pub view StandingBadge(standing: Standing) {
  <span class="badge standing is-{standing.name}">{standing.label}</span>
}

pub view StageMeter(stage: Stage) {
  <div class="stage">
    {stage.label}
    <span class="steps" aria-hidden="true">
      for step in Stage.all key step { <i class.done={Int(step) <= Int(stage)}></i> }
    </span>
  </div>
}

pub fn find_entry(issue: Board, id: Str) -> Entry? {
  issue.entries.first_where(entry => entry.id == id)
}

pub fn as_shown(entry: Entry) -> ShownArticle {
  ShownArticle { details: entry.details, report: entry.report }
}
