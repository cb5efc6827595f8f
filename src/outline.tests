// Each pair is a latitude and a longitude.
fn drawn(pairs: [(F64, F64)]) -> Outline {
  Outline.through(pairs.map(((latitude, longitude)) => Corner { latitude, longitude }))
}

// A region that's already saved may have any outline.
fn saved(pairs: [(F64, F64)]) -> Outline {
  Outline.unchecked(pairs.map(((latitude, longitude)) => point_at(latitude, longitude)))
}

fn box(south: F64, north: F64, west: F64, east: F64) -> Outline {
  drawn([(south, west), (south, east), (north, east), (north, west)])
}

test "a box covers its inside and its border, and nothing beyond" {
  california = box(32.5, 42.0, -124.4, -114.1)
  expect california.covers(35.0, -118.0)
  expect california.covers(each(32.5, 35.0, 42.0), each(-124.4, -118.0, -114.1))
  expect not california.covers(each(32.499999, 42.000001), -118.0)
  expect not california.covers(35.0, each(-124.400001, -114.099999, 118.0))
}

test "a region can cross the date line, from either side" {
  fiji = each(box(-25.0, -10.0, 170.0, 190.0), box(-25.0, -10.0, -190.0, -170.0))
  expect fiji.covers(-18.0, each(170.0, 179.9, 180.0, -180.0, -179.9, -170.0))
  expect not fiji.covers(-18.0, each(169.9, -169.9, 0.0))
}

test "180 and -180 are one meridian" {
  expect box(0.0, 10.0, 170.0, 180.0).covers(5.0, -180.0)
  expect box(0.0, 10.0, -180.0, -170.0).covers(5.0, 180.0)
}

test "a box can cover the whole world" (latitude: Latitude, longitude: Longitude) {
  expect box(-90.0, 90.0, -180.0, 180.0).covers(latitude, longitude)
  expect box(-90.0, 90.0, 0.0, 360.0).covers(latitude, longitude)
}

test "a cap can follow a coast all the way around a pole" {
  antarctica =
    drawn([(-70.0, -180.0), (-60.0, 0.0), (-70.0, 180.0), (-90.0, 180.0), (-90.0, -180.0)])
  expect antarctica.covers(-75.0, each(-180.0, -90.0, 0.0, 180.0))
  expect antarctica.covers(-61.0, 0.0) and not antarctica.covers(-61.0, 180.0)
}

test "an outline that's surely a mistake is refused" {
  expect box(-25.0, -10.0, 170.0, -170.0) fails :long_edge
  expect box(10.0, 10.0, 0.0, 20.0) fails :no_area
  expect drawn([(0.0, 0.0), (1.0, 1.0), (3.0, 3.0)]) fails :no_area
  expect drawn([(1.0, 1.0), (1.0, 1.0), (1.0, 1.0)]) fails :no_area
  expect drawn([]) fails :no_area
}

test "a shape across the date line is refused even if it crosses along both poles" {
  diamond: List<(F64, F64)> = [
    (-90.0, 180.0),
    (-90.0, -180.0),
    (0.0, -170.0),
    (90.0, -180.0),
    (90.0, 180.0),
    (0.0, 170.0),
  ]
  expect drawn(diamond) fails :long_edge
}

test "a corner is on an edge if it rounds to there, however long that edge is" {
  sign = each(-1.0, 1.0)
  ends: List<(F64, F64)> = [(10.0, sign * 180.0), (-90.0, sign * 180.0), (90.0, sign * 360.0)]
  expect drawn(ends + [(90.0, sign * 300.0), (0.0000004, sign * 270.0)]) fails :crosses_itself
  expect drawn(ends + [(90.0, sign * 300.0), (0.0000006, sign * 270.0)]).covers(-80.0, 180.0)
}

test "an edge may span 180 degrees, and no more" {
  expect box(0.0, 10.0, -90.0, 90.0).covers(5.0, 0.0)
  expect box(0.0, 10.0, -90.0, each(90.000001, 269.999999)) fails :long_edge
}

test "an epicenter is rounded to the nearest millionth of a degree" {
  square = box(-1.0, 1.0, -1.0, 1.0)
  sign = each(-1.0, 1.0)
  expect square.covers(sign * 1.0000004, sign * 1.0000004)
  expect not square.covers(sign * 1.0000006, 0.0) and not square.covers(0.0, sign * 1.0000006)
}

test "corners read back as they were drawn" {
  expect box(32.5, 42.0, -124.412345, -114.1).corners()[0]
    == Corner { latitude: 32.5, longitude: -124.412345 }
}

type Small = Int where 0 <= it <= 6

fn length(a: (F64, F64), b: (F64, F64)) -> F64 {
  ((a.0 - b.0).powi(2) + (a.1 - b.1).powi(2)).sqrt()
}

// This model casts no ray. It adds up the angles that the edges take up as seen from the point,
// which come to an odd number of whole turns if the point is inside.
fn model_covers(corners: [(F64, F64)], point: (F64, F64)) -> Bool {
  var angle = 0.0
  for i, from in corners {
    to = corners[(i + 1) % corners.size]
    if length(from, point) + length(point, to) - length(from, to) < 1e-9 { return true }
    a = (from.0 - point.0, from.1 - point.1)
    b = (to.0 - point.0, to.1 - point.1)
    angle += (a.0 * b.1 - a.1 * b.0).atan2(a.0 * b.0 + a.1 * b.1)
  }

  (angle / 2.0).cos() < 0.0
}

// On so small a grid, points often lie on edges, and level with corners.
test "any polygon covers what a model says it does" (corners: List<(Small, Small)>) {
  pairs = corners.map(((y, x)) => (F64(y), F64(x)))
  outline = drawn(pairs) catch flaw {
    if flaw is :no_area { return }
    expect flaw is :crosses_itself
    saved(pairs)
  }

  for y in -1..8 {
    for x in -1..8 {
      expect outline.covers(F64(y), F64(x)) == model_covers(pairs, (F64(y), F64(x)))
    }
  }
}

// A corner near the date line, `degrees_off` to its east or west.
data NearLine { latitude: Small, degrees_off: Small, is_east: Bool }

fn NearLine.past_180(self) -> (F64, F64) {
  (F64(@latitude), F64(if @is_east { 180 + @degrees_off } else { 180 - @degrees_off }))
}

fn NearLine.within_180(self) -> (F64, F64) {
  (F64(@latitude), F64(if @is_east { @degrees_off - 180 } else { 180 - @degrees_off }))
}

test "however a region near the date line is written, it covers what was meant or is refused" (
  corners: List<NearLine>,
  marks_crossings: Bool,
) {
  var path = List<NearLine>()
  for i, corner in corners {
    path.push(corner)
    if marks_crossings and corners[(i + 1) % corners.size].is_east != corner.is_east {
      path.push(NearLine { ..corner, degrees_off: 0 })
      path.push(NearLine { ..corner, degrees_off: 0, is_east: not corner.is_east })
    }
  }

  plain = path.map(corner => corner.past_180())
  meant = drawn(plain) catch flaw {
    if flaw is :no_area { return }
    expect flaw is :crosses_itself
    saved(plain)
  }

  written = drawn(path.map(corner => corner.within_180())) catch flaw {
    is_on_both_sides = path.any(corner => corner.is_east) and path.any(corner => not corner.is_east)
    expect if is_on_both_sides {
      flaw is :long_edge
    } else {
      flaw is :crosses_itself and meant.crosses_itself()
    }

    return
  }

  for y in 0..=6 {
    for x in [-90.0, -177.0, -179.5, -180.0, 0.0, 177.0, 179.5] {
      expect written.covers(F64(y), x) == meant.covers(F64(y), x)
    }
  }
}

// A corner on a square grid, as its row and its column.
type Spot = (Int, Int)

// Every fraction of a step that two edges can meet at, on a grid of up to 3 steps, divides this.
const fine = 12_252_240

// Every place on the edge where another edge of the grid could cross it.
fn places_on(from: Spot, to: Spot, steps: Int) -> Set<Spot> {
  var places = Set<Spot>()
  for parts in 1..=2 * steps * steps {
    for part in 0..=parts {
      (ahead, behind) = (fine / parts * part, fine / parts * (parts - part))
      places.add((from.0 * behind + to.0 * ahead, from.1 * behind + to.1 * ahead))
    }
  }

  places
}

// This model works out no crossing. It walks along each edge, and looks for a place that it's been.
fn model_is_tangled(edges: [(Spot, Spot)], steps: Int) -> Bool {
  var visited = Set<Spot>()
  for (from, to) in edges {
    for place in places_on(from, to, steps) {
      // An edge's end is the start of the next.
      if place == (to.0 * fine, to.1 * fine) { continue }
      if visited.has(place) { return true }
      visited.add(place)
    }
  }

  false
}

// What README.md says of an outline. If `is_world`, the grid reaches both poles and both sides of
// the date line.
fn model_verdict(spots: [Spot], steps: Int, is_world: Bool) -> Text {
  is_flat = spots.all(a => spots.all(b => spots.all(c => {
    (b.0 - a.0) * (c.1 - a.1) == (b.1 - a.1) * (c.0 - a.0)
  })))

  if is_flat { return "no_area" }

  var edges = List<(Spot, Spot)>()
  for i, to in spots {
    from = spots[(i + spots.size - 1) % spots.size]
    if from != to { edges.push((from, to)) }
  }

  long = edges.filter(((from, to)) => is_world and (from.1 - to.1).abs() * 2 > steps)
  is_band = spots.all(spot => spot.1 % steps == 0)
  is_cap = long is [(from, to)]
    and (from.1 - to.1).abs() == steps
    and from.0 == to.0
    and from.0 % steps == 0
  if not (long.is_empty() or is_band or is_cap) { return "long_edge" }
  if model_is_tangled(edges, steps) { "crosses_itself" } else { "accepted" }
}

// A grid that isn't the world's has steps of a millionth of a degree.
fn verdict(spots: [Spot], steps: Int, is_world: Bool) -> Text {
  pairs = spots.map(((row, column)) => if is_world {
    (F64(row * 180 / steps - 90), F64(column * 360 / steps - 180))
  } else {
    (35.0 + F64(row) / 1e6, -118.0 + F64(column) / 1e6)
  })

  _ = drawn(pairs) catch flaw { return "{flaw.name}" }
  "accepted"
}

test "every outline of up to five corners on a small grid is judged as a model says" {
  set_time_limit(120s)
  is_world = each(false, true)
  for number in 0..9.pow(5) {
    spots = [0, 1, 2, 3, 4].map(digit => number / 9.pow(digit) % 9).map(it => (it / 3, it % 3))
    expect (spots, verdict(spots, 2, is_world)) == (spots, model_verdict(spots, 2, is_world))
  }
}

type Line = Int where 0 <= it <= 3
type FewSpots = List<(Line, Line)> where 3 <= it.size <= 8

test "any outline is judged as a model says" (outlines: [FewSpots; 16], is_world: Bool) {
  for corners in outlines {
    spots = corners.map(((row, column)) => (Int(row), Int(column)))
    expect verdict(spots, 3, is_world) == model_verdict(spots, 3, is_world)
  }
}
