// Lays out the arcs in the aisle, with a thread for each stray.
import ./floor { Bay, Floor, bays_in_row }
import ./mix_ups { MixUp }

pub const aisle_length = 500.0
pub const aisle_width = 150.0
pub const label_radius = 14.0

// On a bad morning, numbering every arc would bury the worst ones, which come first.
const arcs_numbered = 8

pub data Point { x: F64, y: F64 }
pub data Arc { mix_up: MixUp, threads: List<Curve>, label: Point? }

// A cubic Bézier curve.
pub data Curve { start: Point, leaving: Point, arriving: Point, end: Point }

// The columns of bays that a plan shows, which share the aisle's length between them.
pub data Columns { first: Int, count: Int }

pub const every_column = Columns { first: 0, count: bays_in_row }

// Leaves out the empty columns at either end.
pub fn columns_in_use(floor: Floor) -> Columns {
  used = floor.routes().map(it => floor.bay(it) % bays_in_row)
  (some(first), some(last)) = (used.min(), used.max()) else return every_column
  Columns { first, count: last - first + 1 }
}

pub fn Columns.bays(self) -> List<Bay> {
  List.filled_by(2 * @count, i => Bay(i / @count * bays_in_row + @first + i % @count))
}

pub fn lay_out(ranked: [MixUp], floor: Floor, columns: Columns) -> List<Arc> {
  ends = ranked.map(it => {
    (columns.front_of(floor.bay(it.pair.first)), columns.front_of(floor.bay(it.pair.second)))
  })

  spines = ends[..min(ends.size, arcs_numbered)].map(((from, to)) => curve(from, to, 0.0))
  var laid = List<Arc>()
  for i, mix_up in ranked {
    (from, to) = ends[i]
    threads = List.filled_by(mix_up.strays, it => curve(from, to, fan_out(it, mix_up.strays)))
    label = spines.get(i).map(spine => place_label(spine, spines, laid.filter_map(it => it.label)))
    laid.push(Arc { mix_up, threads, label })
  }

  laid
}

// How far one thread lies from the middle of its bundle. A large bundle is packed more tightly.
fn fan_out(thread: Int, threads: Int) -> F64 {
  (F64(thread) - F64(threads - 1) / 2.0) * min(7.0, 44.0 / F64(threads))
}

fn Columns.front_of(self, bay: Bay) -> Point {
  Point {
    x: (F64(bay % bays_in_row - @first) + 0.5) * aisle_length / F64(@count),
    y: F64(bay / bays_in_row) * aisle_width,
  }
}

fn curve(from: Point, to: Point, offset: F64) -> Curve {
  if from.y == to.y { along_row(from, to, offset) } else { across_aisle(from, to, offset) }
}

// A longer arc bows further into the aisle, so that it clears the shorter ones.
fn along_row(start: Point, end: Point, offset: F64) -> Curve {
  span = (end.x - start.x).abs()
  depth = 32.0 + span * 0.16 + offset
  y = if start.y == 0.0 { depth } else { aisle_width - depth }
  inset = (min(18.0, span * 0.18) - offset * 0.6) * (if start.x < end.x { 1.0 } else { -1.0 })
  Curve {
    start: Point { ..start, x: start.x + inset },
    leaving: Point { x: start.x + inset, y },
    arriving: Point { x: end.x - inset, y },
    end: Point { ..end, x: end.x - inset },
  }
}

// The offset is at right angles to the crossing, so a bundle is as thick at any slant.
fn across_aisle(start: Point, end: Point, offset: F64) -> Curve {
  scale = offset / start.distance_to(end)
  shift = (end.y - start.y) * scale
  y = aisle_width / 2.0 - (end.x - start.x) * scale
  Curve {
    start,
    leaving: Point { x: start.x + shift, y },
    arriving: Point { x: end.x + shift, y },
    end,
  }
}

// A number goes as near the middle of its arc as it can. It matters most that it doesn't cover
// another number, and then that it doesn't seem to belong to another arc.
fn place_label(arc: Curve, all_arcs: [Curve], taken: [Point]) -> Point {
  spots = [0.5, 0.4, 0.6, 0.3, 0.7, 0.2, 0.8].map(t => arc.point_at(t))
  best = spots.min_by(spot => {
    covered = taken.count(other => spot.distance_to(other) < 2.0 * label_radius)
    (covered, all_arcs.count(other => other.passes_near(spot)))
  })

  best else panic("there's always a spot")
}

fn Curve.passes_near(self, spot: Point) -> Bool {
  for step in 0..=20 {
    if @point_at(F64(step) / 20.0).distance_to(spot) < 1.5 * label_radius { return true }
  }

  false
}

fn Point.distance_to(self, other: Point) -> F64 { (@x - other.x).hypot(@y - other.y) }

fn Curve.point_at(self, t: F64) -> Point {
  u = 1.0 - t
  (a, b, c, d) = (u * u * u, 3.0 * u * u * t, 3.0 * u * t * t, t * t * t)
  Point {
    x: a * @start.x + b * @leaving.x + c * @arriving.x + d * @end.x,
    y: a * @start.y + b * @leaving.y + c * @arriving.y + d * @end.y,
  }
}

fn Point.text(self) -> Text { "{@x.to_fixed(1)} {@y.to_fixed(1)}" }

pub fn Curve.path(self) -> Text {
  "M{@start.text()} C{@leaving.text()} {@arriving.text()} {@end.text()}"
}
