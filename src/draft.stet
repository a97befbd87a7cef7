// A cut in the making, for the local search. Its pieces are connected and never overlap, but they
// may leave squares bare.
import random { Rng }
import ./bitboard { Bitboard }
import ./budget { Budget }
import ./overlays { Overlays, Patch }
import ./prices

// Now and then a better patch is passed over, so that the same gap isn't always filled the same
// way.
pub const chance_to_overlook = 0.1

// The squares come with their partners.
pub data Part<B> { patch: Int, squares: B }

pub type Draft<B> { pub readonly parts: List<Part<B>>, pub readonly bare: B }

pub fn empty_draft<B: Bitboard>(overlays: Overlays<B>) -> Draft<B> {
  Draft { parts: [], bare: overlays.all }
}

pub inline fn Part.size<B: Bitboard>(self) -> Int { @squares.count() / 2 }

// Unlike an assignment, this reuses the list.
pub fn Draft.copy_from<B: Bitboard>(edit self, other: Draft<B>) {
  @parts.clear()
  @parts.extend(other.parts)
  @bare = other.bare
}

pub fn Draft.shuffle(edit self, edit rng: Rng) { rng.shuffle(edit @parts) }

pub fn Draft.drop<B: Bitboard>(edit self, at: Int) { @bare.add_all(@parts.swap_remove(at).squares) }

// Takes the hole's squares from the pieces. One that's split keeps its largest part, and one that's
// left too small is dropped.
pub fn Draft.carve<B: Bitboard>(
  edit self,
  overlays: Overlays<B>,
  hole: B,
  min_size: Int,
  edit budget: Budget,
) {
  for at in reverse 0..@parts.size {
    part = @parts[at]
    if not part.squares.meets(hole) { continue }
    budget.spend(prices.carve)
    patch = overlays.patches[part.patch]
    lost = overlays.with_partners(patch, part.squares.within(hole))
    kept = largest_region(overlays, part.squares.without(lost).within(overlays.first))
    if kept.count() < min_size {
      @drop(at)
    } else {
      @bare.add_all(part.squares)
      @parts[at].squares = overlays.with_partners(patch, kept)
      @bare.remove_all(@parts[at].squares)
    }
  }
}

// Lets each piece in turn spread over the bare squares.
pub fn Draft.spread<B: Bitboard>(edit self, overlays: Overlays<B>, edit budget: Budget) {
  for edit part in @parts {
    patch = overlays.patches[part.patch]
    if not patch.squares.meets(@bare) { continue }
    budget.spend(prices.growth)
    part.squares = grow(overlays, patch, part.squares, @bare)
    @bare.remove_all(part.squares)
  }
}

// Extends a neighboring piece over a bare square, and takes that square's partner from whichever
// piece has it. Returns false if no neighbor's patch holds the square.
pub fn Draft.annex<B: Bitboard>(
  edit self,
  overlays: Overlays<B>,
  square: Int,
  min_size: Int,
  edit budget: Budget,
) -> Bool {
  at = @parts.find_where(part => {
    overlays.patches[part.patch].squares.has(square)
      and overlays.neighbors[square].meets(part.squares)
  }) else return false

  pair = overlays.with_partners(overlays.patches[@parts[at].patch], overlays.only(square))
  var part = @parts.swap_remove(at)
  @carve(overlays, pair, min_size, edit budget)
  part.squares.add_all(pair)
  @bare.remove_all(pair)
  @parts.push(part)
  true
}

// Covers a bare square with a random new piece of just the minimum size, and carves it out of any
// others that are in its way. Returns false if no patch is large enough.
pub fn Draft.wedge<B: Bitboard>(
  edit self,
  overlays: Overlays<B>,
  square: Int,
  min_size: Int,
  edit rng: Rng,
  edit budget: Budget,
) -> Bool {
  holders = overlays.holders_of(square, min_size).list()
  budget.spend(prices.wedge(holders.size))
  at = rng.choice(holders) else return false
  patch = overlays.patches[at]
  squares = overlays.with_partners(patch, blob(overlays, square, patch.squares, min_size, edit rng))
  @carve(overlays, squares, min_size, edit budget)
  @bare.remove_all(squares)
  @parts.push(Part { patch: at, squares })
  true
}

// Covers a bare square with about the largest new piece that fits. Returns false if none is large
// enough.
pub simd fn Draft.fill<B: Bitboard>(
  edit self,
  overlays: Overlays<B>,
  square: Int,
  min_size: Int,
  edit rng: Rng,
  edit budget: Budget,
) -> Bool {
  room = overlays.flood(square, @bare)
  most = room.count()
  elsewhere = overlays.other_silhouette(square).within(@bare)
  var best: Part<B>? = none, wanted = min_size, tested = 0
  for at in overlays.holders_of(square, min_size) {
    patch = overlays.patches[at]
    if wanted > min(patch.size, most) { break }
    tested += 1
    may_fit = patch.squares.count_within(room) >= wanted
      and patch.squares.count_within(elsewhere) >= wanted
      and @bare.has(overlays.partner(patch, square))
    if not may_fit { continue }

    budget.spend(prices.growth)
    pair = overlays.with_partners(patch, overlays.only(square))
    part = Part { patch: at, squares: grow(overlays, patch, pair, @bare) }
    if part.size() >= wanted and (best is none or not rng.chance(chance_to_overlook)) {
      wanted = part.size() + 1
      best = part
    }
  }

  budget.spend(prices.fill(tested))
  part = best else return false
  @bare.remove_all(part.squares)
  @parts.push(part)
  true
}

// Grows a random connected shape within a region, until it has `size` squares or no more room.
pub fn blob<B: Bitboard>(
  overlays: Overlays<B>,
  start: Int,
  region: B,
  size: Int,
  edit rng: Rng,
) -> B {
  var squares = overlays.only(start), rim = overlays.neighbors[start].within(region)
  for _ in 1..size {
    if rim.is_empty() { break }
    square = pick(rim, edit rng)
    squares.add(square)
    rim.add_all(overlays.neighbors[square].within(region))
    rim.remove_all(squares)
  }

  squares
}

pub inline fn pick<B: Bitboard>(squares: B, edit rng: Rng) -> Int {
  squares.nth(rng.below(squares.count()))
}

// Floods outward from a piece, over the squares of its patch that are bare in both silhouettes.
inline fn grow<B: Bitboard>(overlays: Overlays<B>, patch: Patch<B>, take piece: B, bare: B) -> B {
  var wave = piece.within(overlays.first), untried = patch.squares.within(bare).without(piece)
  while not wave.is_empty() {
    var next = copy overlays.nothing
    wave.each_square(square => next.add_all(overlays.neighbors[square]))
    next.keep_only(untried)
    untried.remove_all(next)
    wave = copy next
    next.each_square(square => {
      partner = overlays.partner(patch, square)
      if bare.has(partner) { piece.add(partner) } else { wave.remove(square) }
    })

    piece.add_all(wave)
  }

  piece
}

inline fn largest_region<B: Bitboard>(overlays: Overlays<B>, take squares: B) -> B {
  var largest = copy overlays.nothing
  while squares.count() > largest.count() and squares.lowest() is some(start) {
    region = overlays.flood(start, squares)
    squares.remove_all(region)
    if region.count() > largest.count() { largest = region }
  }

  largest
}
