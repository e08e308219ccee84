// Each account has one role, which is saved as its rank (`user.role`). The gap in the ranks is for
// roles that are added later, since a saved rank can't change its meaning.
pub table Role      | rank: Int | label: Str {
  viewer            | 0         | "Viewer"
  production_editor | 1         | "Production editor"
  managing_editor   | 5         | "Managing editor"
}

pub table with_rank(rank: Int) -> Role {
  5    => :managing_editor
  1    => :production_editor
  else => :viewer
}
