// These tests break each rule in `State.rules` on purpose. The mutations never do, so nothing else
// would notice if a rule were weakened or removed.
import ./issue { IssueDetails }

fn is_allowed(user_id: Str, role: Role, make_edit: fn(edit State)) -> Bool {
  before = State {}
  var after = copy before, tx = saved_state.fake_tx(user_id, Moment.epoch(), role.rank)
  make_edit(edit after)
  saved_state.run_rules(before, after, edit tx)
  tx.broken_rule is none
}

test "only a managing editor can set someone else's name" {
  expect is_allowed("ann", :viewer, current => current.names.put("ann", "Ann"))
  expect not is_allowed("bo", :production_editor, current => current.names.put("ann", "Ann"))
  expect is_allowed("bo", :managing_editor, current => current.names.put("ann", "Ann"))
}

test "only a managing editor can add an issue" {
  added = Issue(IssueDetails { volume: 1, number: 1, first_page: 1 })
  for role in Role.all {
    expect is_allowed("ann", role, current => current.issues.put("new", added))
      == (role is :managing_editor)
  }
}
