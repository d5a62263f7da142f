import random
import ./geometry/patterns { Pattern }
import ./rules/glazing { glaze }
import ./rules/notes { Scale }
import ./rules/recoloring { recolor_all }

test "a pane that's swapped there and back is marked but not counted, and every refusal has marks" {
  set_time_limit(120s)
  var glass = glaze(Pattern.rose.leadwork(), Scale.morning.palette(), 1)
  var rng = random.new(1), returns = 0
  panes = numbers_below(glass.size())
  for _ in 0..1000 {
    picked = Set.of(List.filled_by(6, _ => rng.below(glass.size()))).into_list()
    before = copy glass
    recoloring = recolor_all(edit glass, picked, glass.palette[rng.below(5)])
    news = of_recoloring(recoloring, before, glass)
    changed = panes.filter(pane => glass.notes[pane] != before.notes[pane])
    marked = Set.of(news.swaps.flat_map(swap => swap.chain.panes))
    if news.is_refusal {
      expect changed.is_empty() and not news.clashes.is_empty()
    } else if not changed.is_empty() {
      expect news.text.starts_with("{changed.size} pane") and changed.all(pane => marked.has(pane))
      if marked.size > changed.size { returns += 1 }
    }
  }

  expect returns > 0
}
