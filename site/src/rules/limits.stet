// Past these, a window is too fine to see or to hear, and slow to change.
pub const most_panes = 250
pub const most_edges = 5000
