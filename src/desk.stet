// An editor's own articles, from every issue.
import fields
import time
import server/backend { User }
import ./board { Entry }
import ./state { State }
import ./volume_numbering

// For a volume's blocker, `frees` is how many other articles could be numbered if its count became
// firm. It's 0 for any other.
pub data DeskItem {
  entry: Entry,
  issue_id: Text,
  issue_name: Text,
  press_date: time.Date?,
  blocks_volume: Bool,
  frees: Int,
}

pub DeskItem is fields.Fields

// Volumes' blockers come first, then issues' own, and then the other counts that aren't firm.
// Otherwise it's in running order.
export query mine(user: User, db: State) -> List<DeskItem> {
  var items = List<DeskItem>()
  for volume in db.all_volumes(user) {
    blocking = volume_numbering.blocking_issue(volume)
    for at, placed in volume.issues {
      saved = placed.saved
      for position, entry in board.entries(db, user, volume, placed) {
        is_done = entry.standing is :released and entry.report.stage is :finished
        if is_done or not state.is_on_desk(user, saved.articles[position]) { continue }
        blocks_volume = blocking == at and entry.standing is :blocking
        frees = if blocks_volume and volume_numbering.is_in_turn(volume) {
          volume_numbering.freed_by_firm_count(volume, at, position)
        } else {
          0
        }

        items.push(DeskItem {
          entry,
          issue_id: placed.id,
          issue_name: saved.details.name(),
          press_date: saved.details.press_date,
          blocks_volume,
          frees,
        })
      }
    }
  }

  items.sorted_by(
    item => (
      not item.blocks_volume,
      item.entry.standing is not :blocking,
      item.entry.report.is_firm,
    )
  )
}
