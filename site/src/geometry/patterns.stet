// Ready-made windows to start from.
import ./curves { Line, bow, circle, mirrored, repeated, spoke }
import ./leadwork { Leadwork }
import ./vector { Vector, polar }

pub table Pattern | label: Str {
  rose            | "Rose"
  sunflower       | "Sunflower"
  nautilus        | "Nautilus"
  bare            | "Bare"
}

pub fn Pattern.leadwork(self) -> Leadwork {
  Leadwork().with_lines(match self {
    :rose => rose_lines()
    :sunflower => sunflower_lines()
    :nautilus => nautilus_lines()
    :bare => []
  })
}

// Six petals, twelve arches and a border in eighteen parts.
fn rose_lines() -> List<Line> {
  rings = [120.0, 420.0, 916.0].map(radius => circle(Vector {}, radius))
  petal = mirrored(bow(polar(190.0, 1.0 / 12.0), polar(340.0, 0.072), polar(420.0, 0.0)))
  half_bay = 1.0 / 24.0
  arch = mirrored(bow(polar(670.0, half_bay), polar(820.0, 0.036), polar(916.0, 0.0)))
  leaf = mirrored(bow(polar(420.0, 0.0), polar(640.0, 0.036), polar(790.0, 0.0)))
  roundel = circle(polar(850.0, half_bay), 40.0)
  rings
    + repeated(petal + [spoke(120.0, 190.0, 1.0 / 12.0)], 6)
    + repeated(arch + leaf + [roundel, spoke(420.0, 670.0, half_bay)], 12)
    + repeated([spoke(914.0, 1050.0, 1.0 / 36.0)], 18)
}

// Eight spirals cross thirteen, as in a seed head, so no two panes begin together.
fn sunflower_lines() -> List<Line> {
  [circle(Vector {}, 190.0)].list() + repeated([spiral(0.4)], 8) + repeated([spiral(-0.22)], 13)
}

fn spiral(turns: F64) -> Line {
  List.filled_by(25, i => {
    share = F64(i) / 24.0
    polar(180.0 + 850.0 * share, turns * share.pow(1.1))
  })
}

// The shell winds inward from the rim, and each chamber's wall joins one coil to the next.
fn nautilus_lines() -> List<Line> {
  coil = List.filled_by(198, i => on_shell(F64(i) / 72.0))
  walls = List.filled_by(40, i => {
    turns = (F64(i) - 10.0) / 12.5
    (outer, inner) = (on_shell(turns) * 1.02, on_shell(turns + 1.0) * 0.97)
    bow(outer, ((outer + inner) / 2.0).turned(0.04), inner)
  })

  walls + [coil, circle(Vector {}, on_shell(2.66).length())]
}

fn on_shell(turns: F64) -> Vector { polar(1010.0 * 0.54.pow(turns), turns) }
