// Why new lead or a new palette was refused.
pub type Refusal =
  | too_intricate
  // These locked panes would lose their notes, or would force two neighbors to be the same.
  | locked(List<Int>)
  // These locked panes leave so little room that the search gave up.
  | undecided(List<Int>)
  // These locked panes would be cut so thin that a neighbor would take them in, lock and all.
  | too_thin(List<Int>)
