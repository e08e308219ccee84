// Whether people can create their own accounts. They can't, since even a viewer sees the titles of
// unpublished work. A managing editor invites each of them.
pub const anyone_may_join = false
