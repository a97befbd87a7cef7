// Why a square's partner can be found by adding cells on a ring.
part of grid

// A move that's made to lay square a of the first silhouette on square b of the second lays every
// square, of either silhouette, on the one of the other that's in just the right place. If there's
// none there, it lays it on no square. The squares are given by their places in the lists.
pub spec fn Grid.finds_partners<n>(self) -> Bool {
  opaque

  require @has_rings()

  every trial: Trial {
    if trial.is_within(@area) { @is_at(1 - trial.side, @looked_up(trial), @landing(trial)) }
  }
}

spec data Trial { way: Orientation, a: Int, b: Int, side: Side, index: Int }

spec fn Trial.is_within(self, area: Int) -> Bool {
  0 <= @a < area and 0 <= @b < area and 0 <= @index < area
}

spec fn Trial.anchor(self, side: Side) -> Int {
  if side == 0 { @a } else { @b }
}

spec fn Grid.looked_up<n>(self, trial: Trial) -> Int {
  require @has_room(), trial.is_within(@area)

  move = @move_joining(u8(trial.way.rank()), @spot(0, trial.a), @spot(1, trial.b))
  @partner_from(move, trial.side, @spot(trial.side, trial.index))
}

spec fn Grid.landing<n>(self, trial: Trial) -> Place {
  require @has_room(), trial.is_within(@area)

  side = trial.side
  turned = oriented(side, trial.way, @place_of(side, trial.index))
  from = oriented(side, trial.way, @place_of(side, trial.anchor(side)))
  to = @place_of(1 - side, trial.anchor(1 - side))
  Place { x: turned.x - from.x + to.x, y: turned.y - from.y + to.y }
}

spec fn Grid.is_at<n>(self, side: Side, found: Int, at: Place) -> Bool {
  require @has_room()

  if found == 128 * n {
    every index in 0..@area { @place_of(side, index) != at }
  } else {
    any index in 0..@area { found == @spot(side, index) and @place_of(side, index) == at }
  }
}

proof fn rings_find_partners<n>(grid: Grid<n>) {
  require grid.has_rings()
  claim grid.finds_partners()

  prove every trial: Trial {
    if trial.is_within(grid.area) {
      grid.is_at(1 - trial.side, grid.looked_up(trial), grid.landing(trial))
    }
  } by {
    ring_finds_partner(grid, trial)
  }
}

proof fn ring_finds_partner<n>(grid: Grid<n>, trial: Trial) {
  require grid.has_rings(), trial.is_within(grid.area)

  spec found = grid.looked_up(trial)
  spec landing = grid.landing(trial)
  claim grid.is_at(1 - trial.side, found, landing)

  (way, side, index) = (trial.way, trial.side, trial.index)
  turned = oriented(side, way, grid.place_of(side, index))
  from = oriented(side, way, grid.place_of(side, trial.anchor(side)))
  to = grid.place_of(1 - side, trial.anchor(1 - side))
  cells_add_up(turned, from, to, grid.stride)
  unturned = Orientation { is_flipped: false, turns: 0 }
  prove oriented(1 - side, unturned, to) == to and unturned.rank() == 0
  prove grid.has_placed(side, grid.area) and grid.has_placed(1 - side, grid.area)
  prove Int(grid.cells[way.rank()][grid.spot(side, index)]) % cell_count
    == cell_at(turned, grid.stride)
  prove Int(grid.cells[way.rank()][grid.spot(side, trial.anchor(side))]) % cell_count
    == cell_at(from, grid.stride)
  prove Int(grid.cells[0][grid.spot(1 - side, trial.anchor(1 - side))]) % cell_count
    == cell_at(to, grid.stride)
  own = grid.silhouette(side)
  prove (turned.x - from.x).abs() < max(own.width, own.height)
    and (turned.y - from.y).abs() < max(own.width, own.height)
  prove every other in 0..grid.area {
    if cell_at(grid.place_of(1 - side, other), grid.stride) == cell_at(landing, grid.stride) {
      grid.place_of(1 - side, other) == landing
    }
  } by {
    near_places_have_other_cells(grid.place_of(1 - side, other), landing, grid.stride)
  }
}

pub spec fn Grid.has_rings<n>(self) -> Bool {
  @has_room() and @has_placed(0, @area) and @has_placed(1, @area)
}

spec fn Grid.has_room<n>(self) -> Bool {
  @area == @puzzle.first.squares.size == @puzzle.second.squares.size
    and 0 < @per_word
    and @area <= n * @per_word
    and @stride * @stride <= cell_count
    and @stride
      >= max(@puzzle.first.width, @puzzle.first.height)
        + max(@puzzle.second.width, @puzzle.second.height)
}

// The tables have the first `count` squares of a silhouette, and its ring has no others.
spec fn Grid.has_placed<n>(self, side: Side, count: Int) -> Bool {
  require @has_room(), count <= @area

  (every index in 0..count {
    every way: Orientation {
      Int(@cells[way.rank()][@spot(side, index)]) % cell_count
        == cell_at(oriented(side, way, @place_of(side, index)), @stride)
    }
  })
    and (every index in 0..count {
      @square_in[side][cell_at(@place_of(side, index), @stride)] != 128 * n
    })
    and (every cell in 0..cell_count {
      @square_in[side][cell] == 128 * n or any index in 0..count {
        @square_in[side][cell] == @spot(side, index)
          and cell == cell_at(@place_of(side, index), @stride)
      }
    })
}

// A silhouette that wasn't begun, or was finished, still is.
spec fn Grid.keeps<n>(self, before: Grid<n>, side: Side) -> Bool {
  require @has_room(), before.has_room(), before.area == @area

  every count in [0, @area] {
    if before.has_placed(side, count) { @has_placed(side, count) }
  }
}

spec fn Grid.silhouette<n>(self, side: Side) -> Shape {
  if side == 0 { @puzzle.first } else { @puzzle.second }
}

spec fn Grid.place_of<n>(self, side: Side, index: Int) -> Place {
  require 0 <= index < @silhouette(side).squares.size

  @silhouette(side).squares[index].place()
}

// The same as `number`.
spec fn Grid.spot<n>(self, side: Side, index: Int) -> Int {
  require @has_room(), 0 <= index < @area

  64 * n * side + bit_for(index, @per_word, n)
}

spec fn bit_for(index: Int, per_word: Int, words: Int) -> Int {
  opaque

  require 0 < per_word <= 64, 0 <= index < words * per_word
  claim 0 <= result < 64 * words and index_for(result, per_word) == index

  64 * (index / per_word) + index % per_word
}

spec fn index_for(bit: Int, per_word: Int) -> Int {
  opaque

  bit / 64 * per_word + bit % 64
}

// A move turns the first silhouette one way, and so the second one back.
spec fn oriented(side: Side, way: Orientation, at: Place) -> Place {
  if side == 0 { way.carry(at) } else { way.inverse().carry(at) }
}

spec fn cell_at(at: Place, stride: Int) -> Int {
  opaque

  claim 0 <= result < cell_count

  (at.y * stride + at.x).floor_mod(cell_count)
}

proof fn cells_add_up(at: Place, from: Place, to: Place, stride: Int) {
  claim cell_at(Place { x: at.x - from.x + to.x, y: at.y - from.y + to.y }, stride)
    == (cell_at(at, stride) - cell_at(from, stride) + cell_at(to, stride)).floor_mod(cell_count)
}

proof fn near_places_have_other_cells(a: Place, b: Place, stride: Int) {
  require (a.x - b.x).abs() < stride, (a.y - b.y).abs() < stride, stride * stride <= cell_count
  claim if cell_at(a, stride) == cell_at(b, stride) { a == b }

  apart = (a.y - b.y) * stride + a.x - b.x
  prove apart.abs() < stride * stride
}
