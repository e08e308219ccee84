// An issue drawn from its first page to its last, with each article as wide as it is long.
import ../../share/terms { Standing }
import ../../src/board { Entry }
import ./labels { count_label }

// A small strip has no page numbers, so it needn't be told that its issue `is_on_hold`.
pub view PageStrip(entries: [Entry], is_on_hold: Bool = false, is_small: Bool = false) {
  <div
    class="strip"
    class.small={is_small}
    class.crowded={entries.size > 50}
    role="img"
    aria-label={description(entries)}
  >
    for entry in entries {
      <div
        class="block is-{entry.standing.name}"
        style.flex-grow={entry.span.page_count()}
        data-tip="{entry.details.code} · {count_label(entry.report)} · {entry.standing.label}"
      >
        if not is_small {
          <span class="start">
            if is_on_hold or entry.standing is :waiting | :estimated { "~" }
            "{entry.span.first}"
          </span>
        }
      </div>
    }
  </div>
}

pub view StripLegend(entries: [Entry]) {
  <ul class="legend">
    for (standing, pages) in totals(entries) key standing {
      <li class="is-{standing.name}">
        <i class="swatch"></i>"{standing.label} " <span class="muted">"{pages} pp."</span>
      </li>
    }
  </ul>
}

// Returns how many pages have each standing, and leaves out those that none has.
fn totals(entries: [Entry]) -> List<(Standing, Int)> {
  Standing.all.filter_map(standing => {
    pages =
      entries.filter(entry => entry.standing == standing).sum(entry => entry.span.page_count())
    if pages > 0 { some((standing, pages)) } else { none }
  })
}

fn description(entries: [Entry]) -> Text {
  totals(entries)
    .map(((standing, pages)) => "{standing.label}: {pages.with_noun("page", "pages")}")
    .join(", ")
}
