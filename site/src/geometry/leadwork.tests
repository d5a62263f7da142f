import ./shapes { at, line, scribbles, through }

const across = through([(-1100, 0), (1100, 0)])
const down = through([(0, -1100), (0, 1100)])

fn pane_count(work: Leadwork) -> Int { trace_panes(work.edges()).size }

test "a line is trimmed at the rim" {
  work = Leadwork().with_lines([across])
  expect work.leads == [line(-1000, 0, 1000, 0)] and pane_count(work) == 2
}

test "a line that goes out of the window and comes back makes no pane outside" {
  detour = through([(-1100, 0), (1200, 0), (1200, 300), (-1100, 300)])
  expect pane_count(Leadwork().with_lines([detour])) == 3
}

test "a line is trimmed back to the last lead that it crossed" {
  work = Leadwork().with_lines([across, through([(0, -1100), (0, 200), (50, 300)])])
  expect work.leads == [line(-1000, 0, 0, 0), line(0, -1000, 0, 0), line(0, 0, 1000, 0)]
}

test "a line that is drawn twice, or that reaches nothing, changes nothing" {
  work = Leadwork().with_lines([across])
  expect work.with_lines([across]) == work
  expect work.with_lines([through([(0, 100), (0, 500)])]) == work
}

test "a line right beside another leaves no pane that is too thin to see" {
  expect pane_count(Leadwork().with_lines([across, through([(-1100, 6), (1100, 6)])])) == 2
  expect pane_count(Leadwork().with_lines([across, through([(-1100, 20), (1100, 20)])])) == 3
}

test "a stretch runs round bends, and stops at junctions" {
  work = Leadwork().with_lines([down, through([(-1100, 0), (300, 0), (300, 300), (0, 300)])])
  stretch = work.stretches_through([line(300, 0, 300, 300)])
  expect stretch.sorted() == [line(0, 0, 300, 0), line(0, 300, 300, 300), line(300, 0, 300, 300)]
  expect pane_count(work) == 4 and pane_count(work.without(stretch)) == 3
}

test "taking out a lead takes any that it leaves hanging" {
  work = Leadwork().with_lines([across, through([(0, -1100), (0, 0)])])
  expect work.without([line(-1000, 0, 0, 0), line(0, 0, 1000, 0)]).leads.is_empty()
}

test "whatever is drawn, the panes fill the window and can all be seen" (
  strokes: List<List<(u8, u8)>>,
) {
  var work = Leadwork()
  for stroke in scribbles(strokes) { work = work.with_lines([stroke]) }
  expect snap.is_flat(work.edges())
  expect work.meetings().all((_, edges) => edges.size >= 2)

  panes = trace_panes(work.edges())
  expect panes.sum(pane => pane.area()).is_near(3_139_000.0, 3000.0)
  expect panes.sum(pane => pane.edges.size) == work.rim.size + 2 * work.leads.size
  for pane in panes {
    expect not slivers.is_sliver(pane)
    expect pane.holds(pane.heart()) and panes.count(other => other.holds(pane.heart())) == 1
  }
}
