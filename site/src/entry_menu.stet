// What a managing editor can do to one article.
import calls
import icons { Icon }
import widgets/dialog
import widgets/menus { Menu, MenuItem }
import ../../src/articles
import ../../src/board { Board, Entry }
import ../../src/order
import ./article_parts { as_shown }
import ./board_dialogs { OpenDialog }

pub view EntryMenu(issue: Board, entry: Entry, on.open: OpenDialog) {
  live decision = calls.deciding_on(as_shown(entry))

  action remove() {
    skip if running

    question = "Remove {entry.details.code}?"
    way_back = match issue.why_closed {
      some(reason) => "{reason} So this removal is final."
      none => "It can be put back from the list of removed articles."
    }

    detail = "The articles behind it move up. {way_back}"
    if await dialog.confirm(question, detail, accept: "Remove it", is_destructive: true) {
      await Server.articles.remove(issue.id, entry.id, @decision.seen)
    }
  }

  <Menu class="ghost icon small" aria-label="More for {entry.details.code}">
    view label() { <Icon name={icons.ellipsis}/> }
    <MenuItem on.click={on.open(:article(entry.id, :details))}>"Edit or reassign"</MenuItem>
    if entry.standing is :waiting and issue.hold_up is some(hold_up) {
      <MenuItem on.click={Server.order.move(issue.id, entry.id, hold_up.blocker.id)}>
        "Move ahead of the blocker"
      </MenuItem>
    }
    if entry.standing is not :released {
      if issue.entries.last()?.id != entry.id {
        <MenuItem on.click={Server.order.move(issue.id, entry.id, none)}>
          "Move to the end"
        </MenuItem>
      }
      <MenuItem on.click={on.open(:transfer(entry.id))}>"Move to another issue"</MenuItem>
      <hr/>
      <MenuItem on.click={remove()}>"Remove"</MenuItem>
    }
  </Menu>
}
