// Finding rows, and laying out a volume from them. Nothing here asks who wants to know, so exports
// read issues through access.stet.
part of state

fn State.find_issue(self, id: Str) -> Issue {
  @issues.get(id) else fail calls.not_found("There's no such issue. It may have been deleted.")
}

fn State.issues_in(self, volume: Int) -> List<(Text, Issue)> {
  claim @lists_volume(result, volume)
  claim every (_, saved) in result { saved.details.volume == volume }
  claim every i in 0..result.size {
    every j in 0..i { result[j].1.details.number <= result[i].1.details.number }
  }

  @issues.all_by(it => it.number).under(volume).to_list()
}

fn State.lowest_issue(self, volume: Int) -> (Text, Issue)? {
  @issues.all_by(it => it.number).under(volume).limit(1).to_list().pop()
}

// Returns none if the volume has no issues.
fn State.lay_out(self, number: Int) -> Volume? {
  claim if result is some(volume) {
    @is_saved_as(volume) and volume.issues[0].saved.details.volume == number
  } else {
    every id: Text { @issues.row(id)?.details.volume != number }
  }

  listed = @issues_in(number)
  (_, lowest) = try listed.first()
  for i in 1..listed.size {
    invariant every j in 1..i { listed[j - 1].1.details.number < listed[j].1.details.number }

    if listed[i - 1].1.details.number == listed[i].1.details.number { panic("the index is unique") }
  }

  Volume(@saved_or_old_first_page(lowest), listed)
}

// Returns another issue of the same volume that has released any of the same pages.
fn State.issue_overlapping(self, id: Str, changed: Issue) -> Issue? {
  claim (result is none) == @has_room_for(id, changed)
  claim if result is some(other) { not issue.are_apart(other, changed) }

  if not changed.has_release() { return none }
  in_volume = @issues.all_with_key(it => it.volume, changed.details.volume).to_list()
  in_volume.first_where(
    ((other_id, other)) => other_id != id and other.shares_released_pages(changed)
  )?.1
}

// People who are invited, or who have left, have names too.
pub fn State.is_name_of_another(self, user_id: Str, name: Str) -> Bool {
  claim result == any id: Text {
    id != user_id
      and @names.row(id) is some(other)
      and unicode.name_key(other) == unicode.name_key(name)
  }

  wanted = unicode.name_key(name)
  @names.all()
    .keys()
    .any(
      id => id != user_id and @names.get(id) is some(other) and unicode.name_key(other) == wanted
    )
}
