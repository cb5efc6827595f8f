// The shape of a region: a polygon on a flat map of longitude and latitude. Its corners are whole
// millionths of a degree, about 11 cm, so that whether it covers a point is decided exactly.
import json { Json }
import ./estimate { Latitude, Longitude }

const per_degree = 1_000_000
const full_turn = 360 * per_degree

// Corners may run on past 180, so a region over the date line is drawn as from 170 to 190.
pub type MapLongitude = F64 where -360.0 <= it <= 360.0
pub data Corner is Json { latitude: Latitude, longitude: MapLongitude }

type Coordinate = Int where -2 * full_turn <= it <= 2 * full_turn
pub data Point { x: Coordinate, y: Coordinate }

// The two corners of the box around the points let most places be ruled out without testing edges.
pub data Outline { points: List<Point>, south_west: Point, north_east: Point }

pub type Flaw = no_area | long_edge | crosses_itself

fn to_coordinate(degrees: F64) -> Coordinate {
  (degrees * F64(per_degree)).round().to_int(-full_turn, full_turn)
    else panic("an angle is at most a full turn")
}

fn to_degrees(coordinate: Coordinate) -> F64 { F64(coordinate) / F64(per_degree) }

fn point_at(latitude: F64, longitude: F64) -> Point {
  Point { x: to_coordinate(longitude), y: to_coordinate(latitude) }
}

// Positive if `point` is to the left of the line from `from` to `to`, and 0 if it's on that line.
fn side(from: Point, to: Point, point: Point) -> Int {
  (to.x - from.x) * (point.y - from.y) - (to.y - from.y) * (point.x - from.x)
}

data Edge { from: Point, to: Point }

// The last corner is joined to the first. One that equals the corner before it makes no edge.
fn Outline.edges(self) -> List<Edge> {
  var edges = List<Edge>()
  for i, from in @points {
    to = @points[(i + 1) % @points.size]
    if from != to { edges.push(Edge { from, to }) }
  }

  edges
}

fn Edge.width(self) -> Int { (@to.x - @from.x).abs() }
fn Edge.is_along_pole(self) -> Bool { @from.y == @to.y and @to.y.abs() == 90 * per_degree }

// Whether the point is on this edge, or at either end of it.
fn Edge.has(self, point: Point) -> Bool {
  min(@from.x, @to.x) <= point.x <= max(@from.x, @to.x)
    and min(@from.y, @to.y) <= point.y <= max(@from.y, @to.y)
    and side(@from, @to, point) == 0
}

// Whether the other edge has an end on each side of this one's line.
fn Edge.separates(self, other: Edge) -> Bool {
  side(@from, @to, other.from).sign() * side(@from, @to, other.to).sign() < 0
}

// Whether two edges cross, touch or overlap, apart from neighbors at the corner that they share.
pub fn Outline.crosses_itself(self) -> Bool {
  edges = @edges()
  for i, edge in edges {
    for j, other in edges {
      // Edges that touch or overlap put a corner on an edge that it isn't an end of, and each
      // corner is the start of one edge.
      is_own_corner = j == i or j == (i + 1) % edges.size
      if not is_own_corner and edge.has(other.from) { return true }
      if i < j and edge.separates(other) and other.separates(edge) { return true }
    }
  }

  false
}

// Refuses corners that wouldn't cover what was meant.
pub fn Outline.through(corners: [Corner]) -> Outline {
  points = corners.map(corner => point_at(corner.latitude, corner.longitude))
  first = points.first() else fail Flaw.no_area
  second = points.first_where(point => point != first) else fail Flaw.no_area
  if points.all(point => side(first, second, point) == 0) { fail Flaw.no_area }

  // Whoever joins 170 to -170 means to cross the date line, but would get the rest of the world.
  outline = Outline.unchecked(points)
  long = outline.edges().filter(edge => edge.width() > full_turn / 2)
  if long.any(edge => edge.width() != full_turn) { fail Flaw.long_edge }

  // So would whoever crosses it by joining 180 to -180 and comes back the same way, and whoever
  // rings a pole that way would leave it out. A cap needs just one such edge, along its pole, and a
  // band around the world has all its corners on one meridian.
  is_cap = long is [edge] and edge.is_along_pole()
  is_band = points.all(point => (point.x - first.x) % full_turn == 0)
  if not (long.is_empty() or is_cap or is_band) { fail Flaw.long_edge }

  if outline.crosses_itself() { fail Flaw.crosses_itself }
  outline
}

fn Outline.unchecked(points: [Point]) -> Outline {
  require not points.is_empty()

  var south_west = points[0], north_east = points[0]
  for point in points {
    south_west = Point { x: min(south_west.x, point.x), y: min(south_west.y, point.y) }
    north_east = Point { x: max(north_east.x, point.x), y: max(north_east.y, point.y) }
  }

  Outline { points, south_west, north_east }
}

pub fn Outline.corners(self) -> List<Corner> {
  @points.map(point => Corner { latitude: to_degrees(point.y), longitude: to_degrees(point.x) })
}

// A point on the border is covered.
pub fn Outline.covers(self, latitude: Latitude, longitude: Longitude) -> Bool {
  Point { x, y } = point_at(latitude, longitude)
  [0, full_turn, -full_turn].any(shift => @encloses(Point { x: x + shift, y }))
}

// Counts the edges that a ray going east from the point crosses. An odd number means it's inside.
fn Outline.encloses(self, point: Point) -> Bool {
  is_in_box =
    @south_west.x <= point.x <= @north_east.x and @south_west.y <= point.y <= @north_east.y
  if not is_in_box { return false }

  var from = @points.last() else return false
  var is_inside = false
  for to in @points {
    if min(from.y, to.y) <= point.y <= max(from.y, to.y) {
      turn = side(from, to, point)
      if turn == 0 and min(from.x, to.x) <= point.x <= max(from.x, to.x) { return true }

      // An edge doesn't include its upper end, so a ray through a corner isn't counted twice.
      spans_ray = (from.y > point.y) != (to.y > point.y)
      if spans_ray and (turn > 0) == (to.y > from.y) { is_inside = not is_inside }
    }

    from = to
  }

  is_inside
}
