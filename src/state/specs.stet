// What the claims say about the saved state. None of this runs, and each is kept apart from the
// code that it checks.
part of state

// ## Released pages

// Whether no page of a volume is released in two issues.
pub spec fn State.is_valid(self) -> Bool {
  every id: Text {
    if @issues.row(id) is some(saved) { @has_room_for(id, saved) }
  }
}

pub spec fn State.has_room_for(self, id: Str, changed: Issue) -> Bool {
  every other_id: Text {
    if other_id != id
        and @issues.row(other_id) is some(other)
        and other.details.volume == changed.details.volume {
      issue.are_apart(other, changed)
    }
  }
}

// ## The order of a volume

// Whether every lower-numbered issue of the volume is fully released, and this one starts on the
// page after their last.
pub spec fn State.is_turn_of(self, details: IssueDetails, first_page: Int) -> Bool {
  (every id: Text {
    if @issues.row(id) is some(lower) and lower.details.precedes(details) {
      lower.is_complete() and lower.last_released_page() < first_page
    }
  })
    and (if any id: Text {
      @issues.row(id) is some(lower) and lower.details.precedes(details)
    } {
      any id: Text {
        @issues.row(id) is some(lower)
          and lower.details.precedes(details)
          and lower.has_release()
          and lower.last_released_page() + 1 == first_page
      }
    })
}

// Whether a higher-numbered issue of the volume has a release.
pub spec fn State.is_closed(self, details: IssueDetails) -> Bool {
  any id: Text {
    @issues.row(id) is some(higher) and details.precedes(higher.details) and higher.has_release()
  }
}

spec fn first_releases_follow_on(before: State, after: State) -> Bool {
  every id: Text {
    if after.issues.row(id) is some(now)
        and now.has_release()
        and not (before.issues.row(id) is some(was) and was.has_release()) {
      after.is_turn_of(now.details, now.released[0].first)
    }
  }
}

// Whether each issue that has a closed number already had it, and has no more articles than it did.
spec fn closed_numbers_stay_closed(before: State, after: State) -> Bool {
  every id: Text {
    if after.issues.row(id) is some(now) and before.is_closed(now.details) {
      before.issues.row(id) is some(was)
        and was.details.volume == now.details.volume
        and was.details.number == now.details.number
        and now.articles.size <= was.articles.size
    }
  }
}

// ## Reading a volume

// Whether `volume` has the first page and just the issues of a volume that's saved.
pub spec fn State.is_saved_as(self, volume: Volume) -> Bool {
  lowest = volume.issues.first()?.saved else return false
  volume.first_page == (@first_pages.row(lowest.details.volume) else lowest.old_first_page)
    and (every it in volume.issues { @issues.row(it.id) == it.saved })
    and every id: Text {
      if @issues.row(id) is some(saved) and saved.details.volume == lowest.details.volume {
        any it in volume.issues { it.id == id }
      }
    }
}

// Whether `listed` has only saved issues, and all of that volume's.
pub spec fn State.lists_volume(self, listed: [(Text, Issue)], volume: Int) -> Bool {
  (every (id, saved) in listed { @issues.row(id) == saved }) and every id: Text {
    if @issues.row(id) is some(saved) and saved.details.volume == volume { listed.has((id, saved)) }
  }
}

// ## For the exports' claims

pub spec fn State.saved_issue(self, id: Str) -> Issue? { @issues.row(id) }

pub spec fn State.saved_removal(self, article_id: Str) -> Removal? { @removals.row(article_id) }

pub spec fn State.changed_only_removal(self, before: State, article_id: Str) -> Bool {
  every other: Text {
    other == article_id or @removals.row(other) == before.removals.row(other)
  }
}

pub spec fn State.changed_only_issue(self, before: State, id: Str) -> Bool {
  every other: Text {
    other == id or @issues.row(other) == before.issues.row(other)
  }
}

// Whether the issue has the same details as `before`, and has released no more pages.
pub spec fn State.changed_only_articles(self, before: State, id: Str) -> Bool {
  @issues.row(id)?.details == before.issues.row(id)?.details
    and @issues.row(id)?.released == before.issues.row(id)?.released
}

pub spec fn State.has_more_history_than(self, before: State, id: Text) -> Bool {
  @events.count_in(:under(id)) > before.events.count_in(:under(id))
}

pub spec fn State.has_first_pages_of(self, before: State) -> Bool {
  (every volume: Int { @first_pages.row(volume) == before.first_pages.row(volume) })
    and every id: Text {
      @issues.row(id)?.old_first_page == before.issues.row(id)?.old_first_page
    }
}
