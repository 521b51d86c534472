// Where things are in the picture of the pool, which is scaled to fit the screen.
import ../rules/animals { Animal }
import ../rules/grid { Spot, across, row_of, spots }
import ../rules/stones { Stone, Stones }

pub const width = 1120.0
pub const height = 810.0
pub const horizon = 84.0

// Above this line there's only sea and sky.
pub const skyline = 136.0

pub data Point { x: F64, y: F64 }

pub fn Point.distance_to(self, other: Point) -> F64 { (@x - other.x).hypot(@y - other.y) }

pub fn Point.toward(self, other: Point, share: F64) -> Point {
  Point { x: @x + (other.x - @x) * share, y: @y + (other.y - @y) * share }
}

// The middles and corners of the patches all lie on one lattice. A patch is two steps wide, and
// four from its top corner to its bottom one.
pub data Node { across: Int, down: Int }

pub fn corners(spot: Spot) -> List<Node> {
  [(0, -2), (1, -1), (1, 1), (0, 2), (-1, 1), (-1, -1)].map(((right, down)) => {
    Node { across: across(spot) + right, down: 3 * row_of(spot) + down }
  })
}

// Each node is nudged by an amount of its own, so that the rock doesn't look tiled.
pub fn Node.point(self) -> Point {
  x = F64(@across)
  y = F64(@down)
  Point {
    x: 60.0 + 40.0 * x + 5.0 * (x * 12.9 + y * 78.2).sin(),
    y: 192.0 + 22.6 * y + 5.0 * (x * 39.3 + y * 11.1).sin(),
  }
}

pub fn middle(spot: Spot) -> Point {
  Node { across: across(spot), down: 3 * row_of(spot) }.point()
}

pub fn stone_point(place: Spot) -> Point { corners(place)[3].point() }

// A crab sits in front of its stone. The others each keep to one side of their patch, which they
// may have to share.
pub table animal_drop(animal: Animal) -> F64 {
  :crab    => 30.0
  :sculpin => 22.0
  :slug    => -18.0
  :limpet  => 18.0
}

pub fn animal_point(animal: Animal, home: Spot) -> Point {
  at = if animal == :crab { stone_point(home) } else { middle(home) }

  // A crab under the bottom row would be partly out of the picture.
  Point { x: at.x, y: min(at.y + animal_drop(animal), height - 24.0) }
}

// It's none in the sky, and outside the picture.
pub fn patch_at(point: Point) -> Spot? {
  if not is_on_rock(point) { return none }
  spots.min_by(spot => middle(spot).distance_to(point))
}

pub fn stone_place_at(point: Point) -> Spot? {
  if not is_on_rock(point) { return none }
  spots.min_by(place => stone_point(place).distance_to(point))
}

// The crack of the stone or the crab that's drawn at a point.
pub fn crack_at(point: Point, stones: Stones, crabs: [Spot]) -> Spot? {
  crabs.first_where(place => animal_point(:crab, place).distance_to(point) <= 24.0)
    else stones.places.first_where(place => stone_point(place).distance_to(point) <= 30.0)
}

pub fn nearest_stone(stones: Stones, point: Point) -> Stone {
  place = stones.places.min_by(place => stone_point(place).distance_to(point))
    else panic("there are six stones")
  stones.at(place) else panic("that's the place of a stone")
}

// The stone that Enter lifts when the keys are pointing at a patch. Three cracks touch a patch,
// and its own comes first.
pub fn stone_for_keys(stones: Stones, spot: Spot) -> Stone {
  stones.at(spot) else nearest_stone(stones, middle(spot))
}

// However the stones lie, the keys can lift each of them.
pub proof fn every_stone_can_be_lifted(stones: Stones, stone: Stone) {
  claim any spot: Spot { stone_for_keys(stones, spot) == stone }

  prove stone_for_keys(stones, stones.places[stone]) == stone
}

fn is_on_rock(point: Point) -> Bool { 0.0 <= point.x <= width and skyline <= point.y <= height }

// The edge of an area, as a closed loop for each of its parts and holes.
pub type Outline = List<List<Point>>

pub fn outline(area: [Spot]) -> Outline {
  var sides = Set<(Node, Node)>()
  for spot in area {
    around = corners(spot)
    for i in 0..6 { sides.add((around[i], around[(i + 1) % 6])) }
  }

  // Two patches run along the side that they share in opposite directions.
  var next = Map<Node, Node>()
  for (from, to) in sides {
    if not sides.has((to, from)) { next[from] = to }
  }

  var loops = Outline()
  for start in next.keys() {
    var points = List<Point>(), node = copy start
    while next.swap_remove(node) is some(following) {
      points.push(node.point())
      node = following
    }

    if not points.is_empty() { loops.push(points) }
  }

  loops
}
