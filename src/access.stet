// Who may see and do what. State's tables are private to this module, so queries and mutations get
// them from these functions, and don't test the caller themselves.
part of state

// ## Reading
// Only people who were invited have accounts, and each of them may read every issue. So these ask
// for nothing more than a User, which a visitor doesn't have.

pub fn State.issue(self, _user: User, id: Str) -> Issue { @find_issue(id) }

// Returns each issue with its id, in the order of publication.
pub fn State.all_issues(self, _user: User) -> List<(Text, Issue)> {
  claim every volume: Int { @lists_volume(result, volume) }
  claim if result.is_empty() {
    every id: Text { @issues.row(id) is none }
  }

  @issues.all_by(it => it.number).to_list()
}

// The same, for one volume.
pub fn State.issues_in_volume(self, _user: User, volume: Int) -> List<(Text, Issue)> {
  @issues_in(volume)
}

// Returns each volume that has any issues, in order.
pub fn State.all_volumes(self, _user: User) -> List<Volume> {
  claim every volume in result { @is_saved_as(volume) }

  numbers = Set.of(@issues.all_by(it => it.number).map(row => row.value().details.volume))
  var laid_out = List<Volume>()
  for number in numbers {
    laid_out.push(@lay_out(number) else panic("it has an issue"))
  }

  laid_out
}

pub fn State.volume(self, _user: User, number: Int) -> Volume {
  claim if succeeds { @is_saved_as(result) }

  @lay_out(number) else fail calls.not_found("That volume has no issues.")
}

// Returns an issue's volume, and its position there.
pub fn State.volume_of(self, _user: User, id: Str) -> (Volume, Size) {
  claim if succeeds {
    @is_saved_as(result.0)
      and result.1 < result.0.issues.size
      and result.0.issues[result.1].id == id
  }

  volume = @lay_out(@find_issue(id).details.volume) else panic("it has this issue")
  at = volume.issues.find_where(it => it.id == id) else panic("a volume has all its issues")
  (volume, at)
}

pub fn State.issue_numbered(self, _user: User, volume: Int, number: Int) -> (Text, Issue)? {
  @issues.find(it => it.number, (volume, number))
}

pub fn State.issue_in_the_way(self, _user: User, id: Str, changed: Issue) -> Issue? {
  @issue_overlapping(id, changed)
}

// Returns none if the volume has no issues.
pub fn State.first_page(self, _user: User, volume: Int) -> FirstPage? {
  @lowest_issue(volume).map(((_, lowest)) => @saved_or_old_first_page(lowest))
}

pub fn State.check_is_open(self, _user: User, details: IssueDetails) {
  claim fails == @is_closed(details)

  if @lay_out(details.volume)?.why_closed(details) is some(reason) { fail calls.invalid(reason) }
}

// Returns a page of an issue's history, newest first.
pub fn State.history(
  self,
  _user: User,
  issue_id: Str,
  cursor: Str,
  size: Size,
) -> store.Page<Event> {
  @events.all().under(issue_id).reversed().page(cursor, size, (_, event) => some(copy event))
}

// Returns what has been removed from an issue, latest first.
pub fn State.removals_from(self, _user: User, issue_id: Str) -> List<Removal> {
  @removals.all_with_key(it => it.issue, issue_id).values().sorted_by(it => it.stamp[..]).reversed()
}

// ## Managing

pub fn may_manage(rank: Int) -> Bool { rank >= Role.managing_editor.rank }

pub fn check_manages(tx: Tx) {
  if not may_manage(tx.role) { fail calls.forbidden("Only a managing editor can do that.") }
}

pub fn State.issue_to_manage(self, tx: Tx, id: Str) -> Issue {
  check_manages(tx)
  @find_issue(id)
}

pub fn State.removal_to_manage(self, tx: Tx, issue_id: Str, id: Str) -> Removal {
  saved = @issue_to_manage(tx, issue_id)
  if saved.articles.first_where(it => it.id == id) is some(back) {
    fail calls.invalid("{back.details.code} is already back in this issue.")
  }

  if @removals.get(id) is some(removal) and removal.issue_id == issue_id { return removal }
  fail calls.not_found(
    "That article is no longer on this list. The history says what happened to it."
  )
}

// ## Reporting

pub fn is_editor(rank: Int) -> Bool { rank >= Role.production_editor.rank }

pub fn may_be_assigned(member: members.Member) -> Bool {
  is_editor(member.role) and not member.disabled
}

pub fn may_report(user_id: Str, rank: Int, on: Article) -> Bool {
  if may_manage(rank) { return true }
  is_editor(rank) and (on.details.editor_id is none or on.details.editor_id == user_id)
}

// A managing editor may report on anything, but their desk has only what an editor's would.
pub fn is_on_desk(user: User, candidate: Article) -> Bool {
  may_report(user.id, min(user.role, Role.production_editor.rank), candidate)
}

// Returns the issue, and the article's position in it.
pub fn State.article_to_report_on(self, tx: Tx, issue_id: Str, id: Str) -> (Issue, Size) {
  saved = @find_issue(issue_id)
  position = saved.position_of(id)
  if not may_report(tx.user_id, tx.role, saved.articles[position]) {
    fail calls.forbidden("Only this article's editor or a managing editor can report on it.")
  }

  (saved, position)
}
