// An editor's own articles, from every issue.
import fields
import time
import server/backend { User }
import ./board { Entry }
import ./numbering
import ./state { State }

// `frees` is how many other articles could be numbered if this one's count became firm.
pub data DeskItem {
  entry: Entry,
  issue_id: Text,
  issue_name: Text,
  press_date: time.Date?,
  frees: Int,
}

pub DeskItem is fields.Fields

// Blockers come first, and then the other counts that aren't firm. Otherwise it's in running order.
export query mine(user: User, db: State) -> List<DeskItem> {
  var items = List<DeskItem>()
  for volume in db.all_volumes(user) {
    for placed in volume.issues {
      saved = placed.saved
      for position, entry in board.entries(db, user, placed, volume.hold_on(placed) is not none) {
        is_done = entry.standing is :released and entry.report.stage is :finished
        if is_done or not state.is_on_desk(user, saved.articles[position]) { continue }
        frees = if entry.standing is :blocking {
          numbering.firm_run_after(saved.articles, position)
        } else {
          0
        }

        items.push(DeskItem {
          entry,
          issue_id: placed.id,
          issue_name: saved.details.name(),
          press_date: saved.details.press_date,
          frees,
        })
      }
    }
  }

  items.sorted_by(item => (item.entry.standing is not :blocking, item.entry.report.is_firm))
}
