// Finds about the largest piece that fits on the bare squares, as `fill` in ../draft.stet does.
//
// That tries each patch that holds the square, in order, and grows a piece in each that passes a
// rough test. Here only the patches that lay the square on a bare one are looked at, eight at a
// time. Each gets an upper bound on its piece, and only those that might be the best so far are
// grown. The rest are just counted, for the budget.
import random { Rng }
import ../budget { Budget }
import ../draft { chance_to_overlook }
import ../moves
import ../prices
import ./board { Board, Half, each_bit }
import ./grid { Grid, way_count }
import ./patches { PatchId, Patches }

// For the bound, the plane is wound onto a ring of 128 or 256 places, with this many to a row. Any
// number would be right, and these keep squares that are near each other apart.
fn ring_stride(n: Int) -> Int {
  if n <= 2 { 12 } else { 19 }
}

type WayCount = Int where 4 <= it <= way_count

pub type Fitter<n> {
  ways: WayCount,

  // For each square of the first silhouette and each of the second, the patch that lays one on the
  // other in each orientation. It's the empty patch if that's too small for a piece.
  joining: List<PatchId>,

  // Where each orientation puts each square on the ring.
  places: [[u8; way_count]; 128 * n],
}

// For each square in a word of the other silhouette, there's a candidate in each orientation.
const lanes_per_word = 64 * way_count

// Candidates are tested this many at a time, since so many ids fill the widest vector. The last
// batch may run past them, into lanes that are cleared.
const lanes_at_once = 32

type Lanes<T, n> = [T; lanes_per_word * n + lanes_at_once]

inline fn fill_lanes<T: Plain, n>(value: T) -> Lanes<T, n> {
  [value; lanes_per_word * n + lanes_at_once]
}

// Space to work in, with a lane for each patch that lays the square on a bare one.
pub type Candidates<n> {
  ids: Lanes<PatchId, n>,
  in_first: Lanes<u8, n>,
  in_second: Lanes<u8, n>,
  bounds: Lanes<u8, n>,
  places: [u8; 64 * n],  // Where each of those bare squares is on the ring.
}

// The squares are those in the silhouette that was being filled.
pub data Fit<n> { patch: Int, squares: Half<n> }

pub fn Fitter.new<n>(grid: Grid<n>, patches: Patches<n>) -> Fitter<n> {
  ways = moves.orientations(grid.puzzle.is_one_sided)

  // The last four are only there to be read past.
  var joining = List.filled(grid.area * grid.area * ways.size + 4, u16(patches.count))
  for id in 0..patches.at_least(grid.puzzle.min_size) {
    move = patches.moves[id]
    patches.squares[id].half(0).each_square(a => {
      b = grid.partner_from(move, 0, a) - 64 * n
      joining[(grid.index(a) * grid.area + grid.index(b)) * ways.size + move.way] = u16(id)
    })
  }

  var places = [[u8(0); way_count]; 128 * n]
  for index in 0..grid.area {
    for at, way in ways {
      turned = [
        way.apply(grid.puzzle.first.squares[index]),
        way.inverse().apply(grid.puzzle.second.squares[index]),
      ]
      for side, square in turned {
        places[grid.number(side, index)][at] = u8.wrap(square.y * ring_stride(n) + square.x)
      }
    }
  }

  Fitter { ways: ways.size, joining, places }
}

pub fn Candidates.new<n>() -> Candidates<n> {
  zeros = fill_lanes<u8, n>(0)
  Candidates {
    ids: fill_lanes<PatchId, n>(0),
    in_first: zeros,
    in_second: zeros,
    bounds: zeros,
    places: [u8(0); 64 * n],
  }
}

// `room` is the bare squares that are joined to `square`, and has at least `min_size` of them.
pub simd fn Fitter.best_fit<n>(
  self,
  grid: Grid<n>,
  patches: Patches<n>,
  bare: Board<n>,
  room: Half<n>,
  square: Int,
  min_size: Int,
  edit candidates: Candidates<n>,
  edit rng: Rng,
  edit budget: Budget,
) -> Fit<n>? {
  side = grid.side(square)
  elsewhere = bare.half(1 - side)
  open = if side == 0 { Board.of(room, elsewhere) } else { Board.of(elsewhere, room) }
  lanes = candidates.list(self, grid, patches, open, square)
  start = grid.only(square).half(side)

  var best: Fit<n>? = none, to_beat = u8(min_size - 1), from: PatchId = 0, uncounted: PatchId = 0
  var grown = 0
  while candidates.next(lanes, from, to_beat) is some(id) {
    from = id + 1
    free = patches.with_partner_in(grid, id, side, room, bare)
    if free.count() <= to_beat { continue }
    squares = grid.flood(side, start, free)
    if squares.count() > to_beat and (best is none or not rng.chance(chance_to_overlook)) {
      grown += candidates.count(lanes, uncounted, from, to_beat)
      (best, to_beat, uncounted) = (Fit { patch: id, squares }, u8(squares.count()), from)
    }
  }

  grown += candidates.count(lanes, uncounted, u16.max_value(), to_beat)

  // The plain search goes on past the best patch while a larger piece could still fit.
  large_enough = if to_beat < room.count() { patches.at_least(Int(to_beat) + 1) } else { 0 }
  tested = patches.count_holders(square, max(Int(uncounted), large_enough))
  budget.spend(prices.fill(tested) + prices.growth * grown)
  best
}

// Lists the candidates, with how many of the `open` squares each has in each silhouette. Returns
// how many there are.
simd fn Candidates.list<n>(
  edit self,
  fitter: Fitter<n>,
  grid: Grid<n>,
  patches: Patches<n>,
  open: Board<n>,
  square: Int,
) -> Int {
  side = grid.side(square)
  (near, far) = (n * side, n * (1 - side))
  last_place = 64 * max(n, 2) - 1

  // The room goes on the ring in each orientation, with the square at place 0.
  var rooms = [[u64(0); way_count]; max(n, 2)], origin = [u64(0); way_count], room_size: u64 = 0
  for k in 0..way_count { origin[k] = u64(fitter.places[square][k]) }
  for word in near..near + n {
    room_size += u64(open.words[word].count_ones())
    each_bit(open.words[word], bit => {
      var places = [u64(0); way_count], singles = [u64(0); way_count]
      for k in 0..way_count { places[k] = u64(fitter.places[64 * word + bit][k]) }
      for k in 0..way_count { places[k] = (places[k] -% origin[k]) & u64(last_place) }
      for k in 0..way_count { singles[k] = u64(1) << Int(places[k] & 63) }
      for w in 0..max(n, 2) {
        for k in 0..way_count {
          rooms[w][k] |= if places[k] >> 6 == u64(w) { singles[k] } else { 0 }
        }
      }
    })
  }

  // So do the other silhouette's bare squares, twice over.
  var ring = [u64(0); 2 * max(n, 2)], count = 0
  (own_step, other_step) = if side == 0 { (grid.area, 1) } else { (1, grid.area) }
  joining = fitter.joining[grid.index(square - 64 * near) * own_step * fitter.ways..]
  (step, ways, boards, wanted) =
    (other_step * fitter.ways, fitter.ways, patches.squares[..], copy open)
  for w in 0..n {
    each_bit(open.words[far + w], bit => {
      if count >= 64 * n { panic("there is a lane for each square and orientation") }
      place = Int(fitter.places[64 * (far + w) + bit][0]) & last_place
      ring[place >> 6] |= u64(1) << (place & 63)
      @places[count] = u8(place)

      // Each lane has the counts for one word, with a byte for each orientation. No count of
      // squares, here or below, is over `max_area`, so none wraps.
      ids = joining[grid.index(64 * w + bit) * step..][..way_count]
      var packed = [u64(0); 2 * n], in_first: u64 = 0, in_second: u64 = 0
      for at in 0..way_count {
        if at == 4 and ways == 4 { break }
        held = boards[ids[at]]
        for k in 0..2 * n {
          packed[k] |= u64((held.words[k] & wanted.words[k]).count_ones()) <<% (8 * at)
        }
      }

      for k in 0..n {
        (in_first, in_second) = (in_first +% packed[k], in_second +% packed[n + k])
      }

      @ids[count * ways..][..way_count].copy_from(ids)
      @in_first.store_le64(count * ways, in_first)
      @in_second.store_le64(count * ways, in_second)
      count += 1
    })
  }

  for w in 0..max(n, 2) { ring[max(n, 2) + w] = ring[w] }
  @in_first[count * ways..][..lanes_at_once].fill(0)

  // A piece can't have more squares than meet on the ring, and those of the room that share a
  // place.
  var hidden = [room_size; way_count]
  for w in 0..max(n, 2) {
    for k in 0..way_count { hidden[k] -%= u64(rooms[w][k].count_ones()) }
  }

  for at, spot in @places[..count] {
    place = Int(spot) & last_place
    var bounds = copy hidden, narrow = [u8(0); way_count]
    for w in 0..max(n, 2) {
      (low, high) = (ring[(place >> 6) + w], ring[(place >> 6) + w + 1])
      turned = (low >> (place & 63)) | ((high <<% 1) <<% (63 - (place & 63)))
      for k in 0..way_count { bounds[k] +%= u64((rooms[w][k] & turned).count_ones()) }
    }

    for k in 0..way_count { narrow[k] = u8.wrap(bounds[k]) }
    @bounds[at * ways..][..way_count].copy_from(narrow)
  }

  count * ways
}

// Returns the first patch from `from` on whose piece might have more than `to_beat` squares.
simd fn Candidates.next<n>(self, lanes: Int, from: PatchId, to_beat: u8) -> PatchId? {
  var least = [u16.max_value(); lanes_at_once]
  for row in 0..lanes_per_word * n / lanes_at_once {
    if lanes_at_once * row >= lanes { break }
    for k in 0..lanes_at_once {
      at = lanes_at_once * row + k
      bound = min(@bounds[at], min(@in_first[at], @in_second[at]))
      is_open = (@ids[at] >= from) & (bound > to_beat)
      least[k] = min(least[k], if is_open { @ids[at] } else { u16.max_value() })
    }
  }

  var id = u16.max_value()
  for k in 0..lanes_at_once { id = min(id, least[k]) }
  if id == u16.max_value() { none } else { id }
}

// Counts the patches in from..to that pass the plain search's rough test.
simd fn Candidates.count<n>(self, lanes: Int, from: PatchId, to: PatchId, to_beat: u8) -> Int {
  var total = 0
  for row in 0..lanes_per_word * n / lanes_at_once {
    if lanes_at_once * row >= lanes { break }
    var passed: u32 = 0
    for k in 0..lanes_at_once {
      at = lanes_at_once * row + k
      is_counted =
        (@ids[at] >= from) & (@ids[at] < to) & (min(@in_first[at], @in_second[at]) > to_beat)
      passed |= if is_counted { u32(1) << k } else { 0 }
    }

    total += passed.count_ones()
  }

  total
}
