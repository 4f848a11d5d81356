// The tables that can be played on: where their needles and studs stand, and how the needles begin.
import json { Json }
import ./needles { Frame, settle }
import ./slide { Slide }
import ./vector { Vector }

const field_radius = 4.36
const stud_clearance = 0.75

pub table Layout | title: Str {
  furrows        | "Furrows"
  rings          | "Rings"
  honeycomb      | "Honeycomb"
  shoal          | "Shoal"
  basket         | "Basket"
  sunflower      | "Sunflower"
}

pub Layout is Json

pub type Board {
  pub readonly layout: Layout,
  pub readonly studs: List<Vector>,
  pub readonly pivots: List<Vector>,
  pub readonly opening: Frame,
}
  claim @opening.size == @pivots.size

pub fn Board.new(layout: Layout) -> Board {
  claim result.layout == layout

  studs = studs_of(layout)
  pivots = lattice(layout).filter(point => has_room(point, studs))

  // Some needles creep for a long time, and all should be still before the first slide.
  var opening = pivots.map(pivot => combed_heading(layout, pivot))
  for _ in 0..4 { opening = settle(pivots, opening, []) }

  Board { layout, studs, pivots, opening }
}

// Where the needles rest after these slides have been played in turn, each left to settle.
pub fn Board.after(self, slides: [Slide]) -> Frame {
  claim result.size == @pivots.size

  last = slides.last() else return copy @opening
  settle(@pivots, @after(slides[..slides.size - 1]), last.course(@studs))
}

fn has_room(point: Vector, studs: [Vector]) -> Bool {
  point.length() < field_radius and studs.all(stud => point.distance(stud) > stud_clearance)
}

fn lattice(layout: Layout) -> List<Vector> {
  match layout {
    :furrows => cells().map(((column, row)) => square(column, row))
    :rings => [1, 2, 3, 4].flat_map(ring)
    :honeycomb => triangles(0.93, (column, row) => (column - row) % 3 != 0)
    :shoal => triangles(1.05, (_, _) => true)
    :basket => triangles(0.99, (column, row) => column % 2 != 0 or row % 2 != 0)
    :sunflower => List.filled_by(60, seed)
  }
}

// Each stud takes the place of a needle, or stands in one of its lattice's holes.
fn studs_of(layout: Layout) -> List<Vector> {
  match layout {
    :furrows => [square(0, -1)]
    :rings => [Vector {}]
    :honeycomb => [triangle(1, 1) * 0.93, triangle(-1, -1) * 0.93]
    :shoal => [triangle(-2, 1) * 1.05, triangle(2, 0) * 1.05]
    :basket => [triangle(2, 0) * 0.99, triangle(-2, 2) * 0.99, triangle(0, -2) * 0.99]
    :sunflower => [seed(9), seed(10), seed(11)]
  }
}

// Roughly how a needle points at first, before its neighbors have had their say.
fn combed_heading(layout: Layout, pivot: Vector) -> Vector {
  match layout {
    :furrows => Vector.toward(pivot.y * 180.0)
    :shoal => Vector.toward(80.0)
    else => Vector { x: -pivot.y, y: pivot.x }.unit().nudged(0.1)
  }
}

fn cells() -> List<(Int, Int)> { List.filled_by(13 * 13, i => (i % 13 - 6, i / 13 - 6)) }

fn square(column: Int, row: Int) -> Vector { Vector { x: F64(column), y: F64(row) } + 0.5 }

fn triangle(column: Int, row: Int) -> Vector {
  Vector { x: F64(column) + F64(row) / 2.0, y: F64(row) * 0.866 }
}

fn triangles(gap: F64, is_kept: fn(Int, Int) -> Bool) -> List<Vector> {
  kept = cells().filter(((column, row)) => is_kept(column, row))
  kept.map(((column, row)) => triangle(column, row) * gap)
}

fn ring(number: Int) -> List<Vector> {
  List.filled_by(6 * number, i => Vector.toward(F64(i) * 60.0 / F64(number)) * F64(number) * 1.05)
}

// Seeds follow one another by the golden angle, as they do in a flower.
fn seed(index: Int) -> Vector {
  Vector.toward(F64(index) * 137.508) * (0.6 * (F64(index) + 0.5).sqrt())
}
