// The window that's being worked on.
import ./geometry/patterns { Pattern }
import ./rules/notes { Scale }
import ./rules/refit

pub var glass = refit.glaze(Pattern.rose.leadwork(), Scale.morning.palette(), 1)

pub fn start_from(pattern: Pattern) {
  @glass = refit.glaze(pattern.leadwork(), @glass.palette, Random.below(1_000_000))
}
