// Which panes share an edge with which. Panes are numbered from 0.

pub type Graph { pub readonly neighbors: List<List<Int>> }
  claim every pane, others in @neighbors {
    every other in others {
      0 <= other < @neighbors.size and other != pane and @neighbors[other].has(pane)
    }
  }

// That many panes, of which none touch.
pub fn Graph.new(size: Size) -> Graph {
  claim result.size() == size
  claim every others in result.neighbors { others.is_empty() }

  Graph { neighbors: List.filled(size, List<Int>()) }
}

pub fn Graph.size(self) -> Size { @neighbors.size }

pub fn Graph.touches(self, a: Int, b: Int) -> Bool {
  0 <= a < @neighbors.size and @neighbors[a].has(b)
}

pub fn Graph.join(edit self, a: Int, b: Int) {
  require 0 <= a < @size() and 0 <= b < @size() and a != b
  claim @size() == old @size()
  claim every x in 0..@size() {
    every y in 0..@size() {
      @touches(x, y) == (old @touches(x, y) or (x == a and y == b) or (x == b and y == a))
    }
  }

  if @touches(a, b) { return }
  @neighbors[a].push(b)
  @neighbors[b].push(a)
}

// Joins `a` to each of `others`, apart from itself.
pub fn Graph.join_all(edit self, a: Int, others: [Int]) {
  require 0 <= a < @size() and others.all(b => 0 <= b < @size())
  claim adds_joins(old self, self, a, others)

  for b in others {
    if a != b { @join(a, b) }
  }
}

pub spec fn adds_joins(before: Graph, after: Graph, a: Int, others: [Int]) -> Bool {
  after.size() == before.size() and every x in 0..after.size() {
    every y in 0..after.size() {
      after.touches(x, y)
        == (before.touches(x, y)
          or (x != y and ((x == a and others.has(y)) or (y == a and others.has(x)))))
    }
  }
}

// Whether every pane has a color, and no two neighbors have the same one.
pub fn Graph.is_proper<T: Equal>(self, colors: [T]) -> Bool {
  colors.size == @neighbors.size
    and every pane, others in @neighbors { others.all(other => colors[pane] != colors[other]) }
}
