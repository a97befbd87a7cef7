// Keeps the best few cuts that a search has found. The fewest pieces win, and then the cut whose
// smallest piece is largest.
import ./bitboard { Bitboard }
import ./budget { Budget }
import ./cut { Cut, Piece, Puzzle }
import ./moves
import ./shape { Square }

// Telling whether a cut is new takes about as long as this for each piece, and an overlay a square.
const overlays_per_piece = 50

// Each piece is a board with its squares in both silhouettes, numbered as in overlays.stet.
type Entry<B> { pieces: List<B>, smallest: Int, kinds: List<Kind> }
type Kind = List<(Int, Int)>

// It keeps up to `capacity` cuts. They all have the same number of pieces, and the best comes
// first.
pub type Podium<B> { capacity: Int, entries: List<Entry<B>> }
  claim @capacity > 0

pub fn empty_podium<B>(capacity: Int) -> Podium<B> {
  require capacity > 0

  Podium { capacity, entries: [] }
}

pub fn Podium.piece_count(self) -> Int? { @entries.first()?.pieces.size }

pub spec fn Podium.has_cut(self) -> Bool { not @entries.is_empty() }

// Returns how large a cut's smallest piece has to be for it to win a place.
pub fn Podium.size_to_reach(self, puzzle: Puzzle, piece_count: Int) -> Int {
  claim @has_cut() or result == puzzle.min_size

  if @entries.size == @capacity and @piece_count() == piece_count {
    @entries[@capacity - 1].smallest + 1
  } else {
    puzzle.min_size
  }
}

// The budget pays for this, since a search may find the same cut a great many times.
pub fn Podium.offer<B: Bitboard>(edit self, puzzle: Puzzle, pieces: List<B>, edit budget: Budget) {
  claim if (old self).has_cut() { @has_cut() }
  claim budget.spent >= old budget.spent

  budget.spend(puzzle.first.area() + overlays_per_piece * pieces.size)
  @consider(puzzle, pieces)
}

fn Podium.consider<B: Bitboard>(edit self, puzzle: Puzzle, pieces: List<B>) {
  claim if (old self).has_cut() { @has_cut() }

  if @piece_count() is some(fewest) and pieces.size > fewest { return }
  smallest = smallest_size(pieces)
  if smallest < @size_to_reach(puzzle, pieces.size) { return }

  kinds = kinds_of(pieces.map(piece => squares_of(puzzle, piece).0), puzzle.is_one_sided)
  if @entries.any(entry => entry.kinds == kinds) { return }
  if @piece_count() != pieces.size { @entries.clear() }
  place = @entries.partition_point(entry => entry.smallest >= smallest)
  @entries.insert(place, Entry { pieces, smallest, kinds })
  @entries.truncate(@capacity)
}

pub fn Podium.merge<B: Bitboard>(edit self, puzzle: Puzzle, other: Podium<B>) {
  claim if (old self).has_cut() or other.has_cut() { @has_cut() }

  for entry in other.entries { @consider(puzzle, entry.pieces) }

  // A lost cut would pass for proof that there's none. This makes sure, in place of a proof.
  if @entries.is_empty() and not other.entries.is_empty() { panic("an empty podium takes any cut") }
}

// Each cut is checked against the rules here, and has its largest piece first.
pub fn Podium.cuts<B: Bitboard>(self, puzzle: Puzzle) -> List<Cut> {
  @entries.map(entry => {
    pieces = entry.pieces.sorted_by(piece => -piece.count()).map(piece => {
      (from, to) = squares_of(puzzle, piece)
      Piece.new(from, moves.simplest_move(from, to) else panic("a piece changed its shape"))
    })

    Cut.of(puzzle, pieces) else panic("the search found a cut that breaks a rule")
  })
}

// Ranks finished cuts as a podium would, for when their pieces have changed. Ties keep their order.
pub fn ranked(cuts: [Cut]) -> List<Cut> {
  claim every cut in result { cuts.has(cut) }
  claim are_best_first(result)

  fewest = cuts.map(cut => cut.pieces.size).min()
  var kept = List<Cut>(), seen = Set<List<Kind>>()
  for cut in cuts {
    kinds = kinds_of(cut.pieces.map(piece => piece.squares), cut.puzzle.is_one_sided)
    if cut.pieces.size == fewest and not seen.has(kinds) {
      seen.add(kinds)
      kept.push(cut)
    }
  }

  kept.sorted_by(cut => -smallest_piece(cut))
}

// They all have the same number of pieces, and none has a larger smallest piece than one before it.
pub spec fn are_best_first(cuts: [Cut]) -> Bool {
  every j in 0..cuts.size {
    every i in 0..j {
      cuts[i].pieces.size == cuts[j].pieces.size and every piece in cuts[i].pieces {
        any other in cuts[j].pieces { other.squares.size <= piece.squares.size }
      }
    }
  }
}

fn smallest_piece(cut: Cut) -> Size {
  claim every piece in cut.pieces { result <= piece.squares.size }
  claim any piece in cut.pieces { result == piece.squares.size }

  cut.pieces.map(piece => piece.squares.size).min() else panic("a cut has a piece")
}

pub fn smallest_size<B: Bitboard>(pieces: [B]) -> Int {
  pieces.map(piece => piece.count() / 2).min() else panic("a cut has a piece")
}

// Returns where a piece's squares lie in the first silhouette, and in the second.
fn squares_of<B: Bitboard>(puzzle: Puzzle, piece: B) -> (List<Square>, List<Square>) {
  squares = piece.list()
  area = puzzle.first.area()
  (
    squares.filter(square => square < area).map(square => puzzle.first.squares[square]),
    squares.filter(square => square >= area).map(square => puzzle.second.squares[square - area]),
  )
}

// Two cuts count as one if this is the same for both. It ignores how the pieces are arranged.
fn kinds_of(pieces: [List<Square>], is_one_sided: Bool) -> List<Kind> {
  pieces.map(piece => kind_of(piece, is_one_sided)).sorted()
}

// Describes a piece in a way that doesn't depend on how it lies.
fn kind_of(squares: [Square], is_one_sided: Bool) -> Kind {
  moves.orientations(is_one_sided)
      .map(way => way.shape_of(squares).squares.map(square => (square.x, square.y)))
      .min()
    else panic("there is an orientation")
}
