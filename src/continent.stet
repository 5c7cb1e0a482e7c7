// Makes up a continent's cycle routes from a seed.
//
// Each junction stands somewhere in its own cell of a square grid, and has roads to some of the
// four cells beside it. Lanes are slow, dense in towns and scarce in the wilds. Cycleways and
// greenways are quicker, and follow some of the grid's rows and columns. Hills slow every kind of
// road.
//
// It's all done in integers, so that every machine makes the same map.
import graph { UnionFind }
import random
import splitmix
import ./road_map { JunctionCount, Road, RoadMap, Seconds }

const cell_meters = 400
const max_noise = 1000

table Surface | seconds_per_km: Int | spacing: Int {
  greenway    | 110                 | 48
  cycleway    | 170                 | 8
  lane        | 280                 | 1
}

// Each of these has random numbers of its own.
type Layer = relief | settlement | placement | lanes | repairs

type Terrain { seed: u64, side: Int }
data Cell { x: Int, y: Int }

// Returns a map on which every junction can be reached from every other. Junctions are numbered in
// rows, from the northwest.
pub fn generate(junction_count: JunctionCount, seed: u64) -> RoadMap uses nothing {
  // This leaves about half of the grid as sea.
  terrain = Terrain { seed, side: (2 * junction_count).isqrt() + 1 }
  junction_at = terrain.raise_land(junction_count)

  var roads = List<Road>(), unbuilt = List<Road>()
  for index, junction in junction_at {
    from = junction else continue
    here = terrain.cell_at(index)
    for there in [Cell { ..here, x: here.x + 1 }, Cell { ..here, y: here.y + 1 }] {
      to = junction_at[terrain.index_of(there) else continue] else continue
      surface = surface_along(if here.y == there.y { here.y } else { here.x })
      road = Road { from, to, seconds: terrain.riding_time(here, there, surface) }
      is_built = surface != :lane or terrain.has_lane(here, there)
      if is_built { roads.push(road) } else { unbuilt.push(road) }
    }
  }

  var rng = random.stream(seed, Int(Layer.repairs))
  rng.shuffle(edit unbuilt)
  connect(edit roads, unbuilt)
  RoadMap { junction_count, roads }
}

// Builds each of the spare roads that joins two places with no way between them yet.
fn connect(edit roads: List<Road>, spares: [Road]) {
  var regions = UnionFind.new()
  for road in roads { _ = regions.union(road.from, road.to) }
  for road in spares {
    if regions.union(road.from, road.to) { roads.push(road) }
  }
}

// Returns each cell's junction, or none for water. The land spreads from the middle, always onto
// the highest cell at its shore, so it's in one piece, and has bays and lakes where the ground is
// low.
fn Terrain.raise_land(self, junction_count: JunctionCount) -> List<u32?> {
  var is_found = List.filled(@side * @side, false), is_land = List.filled(@side * @side, false)
  var shore = Heap<(Int, Int)>()  // Each item is a cell's height and its index.
  middle = @side / 2 * @side + @side / 2
  shore.push((0, middle), (a, b) => a > b)
  is_found[middle] = true

  for _ in 0..junction_count {
    (_, index) = shore.pop((a, b) => a > b) else panic("the grid has a cell for every junction")
    is_land[index] = true
    here = @cell_at(index)
    for (dx, dy) in [(1, 0), (-1, 0), (0, 1), (0, -1)] {
      there = Cell { x: here.x + dx, y: here.y + dy }
      neighbor = @index_of(there) else continue
      if is_found[neighbor] { continue }
      is_found[neighbor] = true
      shore.push((@height(there), neighbor), (a, b) => a > b)
    }
  }

  var junction_at = List<u32?>.filled(is_land.size, none), next = u32(0)
  for index in 0..is_land.size {
    if not is_land[index] { continue }
    junction_at[index] = next
    next += 1
  }

  junction_at
}

fn Terrain.cell_at(self, index: Int) -> Cell { Cell { x: index % @side, y: index / @side } }

fn Terrain.index_of(self, cell: Cell) -> Int? {
  if 0 <= cell.x < @side and 0 <= cell.y < @side { cell.y * @side + cell.x } else { none }
}

// Returns the best surface whose spacing falls on this row or column.
fn surface_along(line: Int) -> Surface {
  Surface.all.first_where(surface => line % surface.spacing == 0) else panic("lanes go anywhere")
}

fn Terrain.has_lane(self, here: Cell, there: Cell) -> Bool {
  density = 200 + @noise(:settlement, here, 20) * 7 / 10
  midpoint = Cell { x: here.x + there.x, y: here.y + there.y }
  @roll(:lanes, midpoint) % max_noise < density
}

// A meter of climbing, in either direction, costs a second.
fn Terrain.riding_time(self, here: Cell, there: Cell, surface: Surface) -> Seconds {
  (x1, y1) = @position(here)
  (x2, y2) = @position(there)
  meters = ((x2 - x1).pow(2) + (y2 - y1).pow(2)).isqrt()
  climb = (@hills(here) - @hills(there)).abs()
  u32((meters * surface.seconds_per_km).ceil_div(1000) + climb)
}

// In meters. A junction keeps to the first three quarters of its cell, so no two are in one place.
fn Terrain.position(self, cell: Cell) -> (Int, Int) {
  reach = cell_meters * 3 / 4
  roll = @roll(:placement, cell)
  (cell.x * cell_meters + roll % reach, cell.y * cell_meters + roll / reach % reach)
}

// The ground slopes down toward the grid's edges, with features in proportion to its size.
fn Terrain.height(self, cell: Cell) -> Int {
  from_middle = (2 * cell.x - @side).pow(2) + (2 * cell.y - @side).pow(2)
  var height = -from_middle * 16 * max_noise / (@side * @side)
  for weight in [16, 8, 4, 2, 1] {
    height += weight * @noise(:relief, cell, @side * weight / 80 + 1)
  }

  height
}

// In meters. Unlike the coast's features, hills are the same size on any continent.
fn Terrain.hills(self, cell: Cell) -> Int {
  @noise(:relief, cell, 40) / 2 + @noise(:relief, cell, 6) / 10
}

// Returns a number below max_noise that changes smoothly, in bumps about `scale` cells wide.
fn Terrain.noise(self, layer: Layer, cell: Cell, scale: Int) -> Int {
  var total = 0
  for (dx, dy) in [(0, 0), (1, 0), (0, 1), (1, 1)] {
    corner = Cell { x: (cell.x / scale + dx) * scale, y: (cell.y / scale + dy) * scale }
    weight = (scale - (cell.x - corner.x).abs()) * (scale - (cell.y - corner.y).abs())
    total += weight * (@roll(layer, corner) % max_noise)
  }

  total / (scale * scale)
}

// Returns 32 random bits that depend only on the seed, the layer and the cell.
fn Terrain.roll(self, layer: Layer, cell: Cell) -> Int {
  key = (u64(Int(layer)) << 48) | (u64(cell.y) << 24) | u64(cell.x)
  Int(splitmix.mix(splitmix.mix(@seed) ^ key) >> 32)
}
