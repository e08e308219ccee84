// The ways to change the rows of issues, their history and their lists of removed articles.
part of state

// ## Issues
// Each of these takes the line that the history will have.

// `first_page` is that of the volume that it joins.
pub fn State.add_issue(
  edit self,
  edit tx: Tx,
  take added: Issue,
  first_page: FirstPage,
  summary: Str,
) -> Text {
  id = tx.new_id()
  if @issue_overlapping(id, added) is not none
      or (added.released.first() is some(opening)
        and not volumes.can_join_at(
          added.details,
          opening.first,
          @issues_in(added.details.volume),
        )) {
    panic("only the sample's issues start out with released pages, and those run on")
  }

  @first_pages.put(added.details.volume, first_page)
  @issues.insert(id, added)
  @record(edit tx, id, summary)
  id
}

// For a change to its articles or its released pages.
pub fn State.save_issue(edit self, edit tx: Tx, id: Str, take changed: Issue, summary: Str) {
  @issues.put(id, changed)
  @record(edit tx, id, summary)
}

// For a change to its details. `first_page` is that of the volume that it's now in.
pub fn State.save_details(
  edit self,
  edit tx: Tx,
  id: Str,
  take changed: Issue,
  first_page: FirstPage,
  summary: Str,
) {
  @adopt_old_first_page(id)
  @first_pages.put(changed.details.volume, first_page)
  @save_issue(edit tx, id, changed, summary)
}

pub fn State.remove_issue(edit self, edit tx: Tx, id: Str, summary: Str) {
  @adopt_old_first_page(id)
  @issues.remove(id)
  drop_list(edit @removals, id)
  @record(edit tx, id, summary)
}

fn State.record(edit self, edit tx: Tx, issue_id: Str, summary: Str) {
  @events.insert((issue_id, tx.new_id()), Event { at: tx.now, user_id: tx.user_id, summary })
}

// ## The lists of removed articles
// These go with a change to the issue, which has the history's line.

pub fn State.list_removal(edit self, removal: Removal) {
  @removals.insert(removal.article.id, removal)
}

pub fn State.unlist_removal(edit self, article_id: Str) { @removals.remove(article_id) }

fn drop_list(edit removals: Removals, issue_id: Str) {
  claim every id: Text {
    removals.row(id)
      == (if (old removals).row(id)?.issue_id == issue_id { none } else { (old removals).row(id) })
  }

  dropped = removals.all_with_key(it => it.issue, issue_id).keys()
  for done, key in dropped {
    invariant every id: Text {
      removals.row(id) == (if dropped[..done].has(id) { none } else { (old removals).row(id) })
    }

    removals.remove(key)
  }
}
