// What the window's pictures have in common.
import ../studio
import ./paths { path_along }

// The pictures reach this far from the center, which leaves room for the stone.
pub const reach = 1100.0
pub const view_box = "{-reach} {-reach} {2.0 * reach} {2.0 * reach}"

live layout = studio.glass.layout
pub live outlines = @layout.panes.map(pane => path_along(pane.edges))
pub live lead_path = path_along(@layout.leadwork.leads)
pub const rim_path = "M-1000 0A1000 1000 0 1 1 1000 0A1000 1000 0 1 1 -1000 0"
