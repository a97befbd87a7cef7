// Looks up 64 squares at once in a Half of one or two words, by shuffling its bytes.
//
// A function only gets a version for AVX-512 if it mostly works on rows this wide. So those that
// use these keep away from a Board's own operations.
import ./board { Board, is_set }

// The byte of the Half that has each lane's square, and the bit in that byte. A lane with no bit
// never finds anything.
pub data Lookup { bytes: [u8; 64], bits: [u8; 64] }

const single_bits = [u8(1), 2, 4, 8, 16, 32, 64, 128, 1, 2, 4, 8, 16, 32, 64, 128]

pub inline fn Lookup.empty() -> Lookup {
  claim every lane in 0..64 { result.is_blank(lane) }

  Lookup { bytes: [u8(0); 64], bits: [u8(0); 64] }
}

pub inline fn Lookup.of(squares: [u8]) -> Lookup {
  require squares.size == 64
  claim every lane in 0..64 { result.is_for(lane, squares[lane]) }

  var bytes = [u8(0); 64], bits = [u8(0); 64]
  for k in 0..64 {
    (bytes[k], bits[k]) = (squares[k] >> 3, single_bits[squares[k] % 16])
  }

  Lookup { bytes, bits }
}

pub inline fn Lookup.set(edit self, lane: Int, square: u16) {
  claim @is_for(lane, square)
  claim every other in 0..64 { other == lane or @lane(other) == (old self).lane(other) }

  (@bytes[lane], @bits[lane]) = (u8(square >> 3), single_bits[square % 8])
}

// Returns a bit for each lane whose square is in the Half that has these words.
pub inline fn Lookup.find(self, low: u64, high: u64) -> u64 {
  claim every lane in 0..64 { has_bit(result, lane) == @lane(lane).finds([low, high]) }

  words = [low, high]
  var table = [u8(0); 16], hits = [u8(0); 64], found: u64 = 0
  for k in 0..16 { table[k] = u8.wrap(words[k / 8] >> (8 * (k % 8))) }
  for k in 0..64 { hits[k] = table[@bytes[k] % 16] & @bits[k] }
  for k in 0..64 {
    invariant every lane in 0..64 { has_bit(found, lane) == (lane < k and hits[lane] != 0) }

    found |= if hits[k] != 0 { u64(1) << k } else { 0 }
  }

  found
}

// Does the same for a lookup whose squares are numbered as on a whole board.
pub inline fn Lookup.find_in<n>(self, squares: Board<n>) -> u64 {
  claim every lane in 0..64 { has_bit(result, lane) == @lane(lane).finds(squares.words) }

  var table = [u8(0); 16 * n], hits = [u8(0); 64], found: u64 = 0
  for k in 0..16 * n { table[k] = u8.wrap(squares.words[k / 8] >> (8 * (k % 8))) }
  for k in 0..64 { hits[k] = table[@bytes[k] % (16 * n)] & @bits[k] }
  for k in 0..64 {
    invariant every lane in 0..64 { has_bit(found, lane) == (lane < k and hits[lane] != 0) }

    found |= if hits[k] != 0 { u64(1) << k } else { 0 }
  }

  found
}

// Takes from another lookup the lanes that have a bit in `lanes`.
pub inline fn Lookup.blend(self, other: Lookup, lanes: u64) -> Lookup {
  claim every lane in 0..64 {
    result.lane(lane) == (if has_bit(lanes, lane) { other } else { self }).lane(lane)
  }

  var bytes = [u8(0); 64], bits = [u8(0); 64]
  for k in 0..64 {
    bytes[k] = if (lanes >> k) & 1 != 0 { other.bytes[k] } else { @bytes[k] }
  }

  for k in 0..64 {
    bits[k] = if (lanes >> k) & 1 != 0 { other.bits[k] } else { @bits[k] }
  }

  Lookup { bytes, bits }
}

// Some of a board's squares in an order, with a lookup for each 64 of them.
pub type Ranking { squares: List<u16>, lookups: List<Lookup> }

pub fn Ranking.new(take squares: List<u16>) -> Ranking {
  lookups = squares.chunks(64).map(chunk => {
    var lookup = Lookup.empty()
    for lane, square in chunk { lookup.set(lane, square) }
    lookup
  })

  Ranking { squares, lookups }
}

pub simd fn Ranking.first_in<n>(self, board: Board<n>) -> Int? {
  for at, lookup in @lookups {
    found = lookup.find_in(board)
    if found != 0 { return @squares[64 * at + found.trailing_zeros()] }
  }

  none
}

// The rest is for claims.

pub spec data Lane { byte: u8, bit: u8 }

pub spec fn Lookup.lane(self, at: Int) -> Lane {
  require 0 <= at < 64

  Lane { byte: @bytes[at], bit: @bits[at] }
}

pub spec fn Lookup.is_blank(self, at: Int) -> Bool { 0 <= at < 64 and @lane(at).bit == 0 }

pub spec fn Lookup.is_for(self, at: Int, square: Int) -> Bool {
  0 <= at < 64 and @lane(at).is_for(square)
}

pub spec fn Lane.is_for(self, square: Int) -> Bool {
  opaque

  square >= 0 and @byte == square / 8 and @bit == 1 << (square % 8)
}

pub spec fn Lane.finds(self, words: [u64]) -> Bool {
  opaque

  require words.size > 0
  claim if result { @bit != 0 }
  claim every square in 0..64 * words.size {
    if @is_for(square) { result == is_set(words, square) }
  } by {
    prove Int(@byte) % (8 * words.size) == square / 8
    byte_has_the_bit(words[square / 64], square % 64)
  }

  byte = Int(@byte) % (8 * words.size)
  u8.wrap(words[byte / 8] >> (8 * (byte % 8))) & @bit != 0
}

proof fn byte_has_the_bit(word: u64, at: Int) {
  require 0 <= at < 64
  claim has_bit(word, at) == (u8.wrap(word >> (8 * (at / 8))) & u8(1 << (at % 8)) != 0)
}
