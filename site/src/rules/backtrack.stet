// A search that tries every coloring that could work. It's for when locks have defeated the quick
// one, and it's proved never to say that there's no coloring when there is one.
import ../counting { numbers_below }
import ./graph { Graph }

// With locks, coloring is a hard problem, and a link could hold one that would take years.
pub const most_dead_ends = 2000

pub data GaveUp {}

// Each pane has one of its choices, and no two neighbors have the same.
pub fn is_solution<T: Equal>(graph: Graph, choices: [List<T>], colors: [T]) -> Bool {
  colors.size == choices.size
    and graph.is_proper(colors)
    and every pane, color in colors { choices[pane].has(color) }
}

// Each pane's choices are tried in order.
pub fn search<T: Equal + Copy>(
  graph: Graph,
  choices: [List<T>],
  patience: Size = most_dead_ends,
) -> List<T>? {
  require choices.size == graph.size()
  claim if succeeds {
    if result is some(colors) {
      is_solution(graph, choices, colors)
    } else {
      every colors: List<T> { not is_solution(graph, choices, colors) }
    }
  }

  var left = patience
  blank: List<T?> = List.filled(graph.size(), none)
  done = try finish(graph, choices, easy_ranks(graph, choices), blank, edit left)
  done.map(color => color else panic("every pane has been colored"))
}

// The panes that have a color so far break no rule.
spec fn is_sound<T: Equal>(graph: Graph, choices: [List<T>], draft: [T?]) -> Bool {
  draft.size == graph.size() and choices.size == graph.size() and every pane, given in draft {
    if given is some(color) {
      choices[pane].has(color) and every other in graph.neighbors[pane] { draft[other] != color }
    }
  }
}

spec fn completes<T: Equal>(graph: Graph, choices: [List<T>], draft: [T?], colors: [T]) -> Bool {
  is_solution(graph, choices, colors) and draft.size == colors.size and every pane, given in draft {
    if given is some(color) { colors[pane] == color }
  }
}

fn finish<T: Equal + Copy>(
  graph: Graph,
  choices: [List<T>],
  ranks: [Int],
  draft: [T?],
  edit patience: Size,
) -> List<T?>? fails GaveUp {
  proved require is_sound(graph, choices, draft)
  claim if succeeds {
    if result is some(done) {
      is_sound(graph, choices, done) and done.all(color => color is not none)
    } else {
      every colors: List<T> { not completes(graph, choices, draft, colors) }
    }
  }

  claim if fails { patience == 0 }

  pane = next_pane(graph, choices, ranks, draft) else return draft.list()
  for at, color in choices[pane] {
    invariant every colors: List<T> {
      if completes(graph, choices, draft, colors) { not choices[pane][..at].has(colors[pane]) }
    }

    if not is_free(graph, draft, pane, color) { continue }
    var trial = draft.list()
    trial[pane] = color
    if finish(graph, choices, ranks, trial, edit patience) is some(done) { return done }
    if patience == 0 { fail GaveUp {} }
    patience -= 1
  }

  none
}

pub fn is_free<T: Equal>(graph: Graph, draft: [T?], pane: Int, color: T) -> Bool {
  graph.neighbors[pane].all(other => draft[other] != color)
}

// The blank pane with the fewest choices left, so that a dead end shows early. Easy panes wait.
fn next_pane<T: Equal>(graph: Graph, choices: [List<T>], ranks: [Int], draft: [T?]) -> Int? {
  claim if result is some(pane) {
    0 <= pane < draft.size and draft[pane] is none
  } else {
    draft.all(color => color is not none)
  }

  numbers_below(draft.size).filter(pane => draft[pane] is none).min_by(pane => {
    (ranks[pane], choices[pane].count(color => is_free(graph, draft, pane, color)))
  })
}

// A pane is easy if it has more choices than its neighbors could take. Setting it aside may make
// others easy. Colored last, by rank, these never cause a dead end. The rest have a rank of 0.
fn easy_ranks<T: Equal>(graph: Graph, choices: [List<T>]) -> List<Int> {
  var ranks = List.filled(graph.size(), 0), left = numbers_below(graph.size())
  while left.first_where(pane => is_easy(graph, choices, ranks, pane)) is some(pane) {
    ranks[pane] = left.size
    left.retain(other => other != pane)
  }

  ranks
}

fn is_easy<T: Equal>(graph: Graph, choices: [List<T>], ranks: [Int], pane: Int) -> Bool {
  rivals = graph.neighbors[pane].filter(other => ranks[other] == 0)
  settled = rivals.filter(other => choices[other].size == 1)
  spare = choices[pane].count(color => not settled.any(other => choices[other].has(color)))
  spare > rivals.size - settled.size
}
