// Looks up 64 squares at once in a Half of one or two words, by shuffling its bytes.
//
// A function only gets a version for AVX-512 if it mostly works on rows this wide. So those that
// use these keep away from a Board's own operations.
import ./board { Board }

// The byte of the Half that has each lane's square, and the bit in that byte. A lane with no bit
// never finds anything.
pub data Lookup { bytes: [u8; 64], bits: [u8; 64] }

const single_bits = [u8(1), 2, 4, 8, 16, 32, 64, 128, 1, 2, 4, 8, 16, 32, 64, 128]

pub inline fn Lookup.empty() -> Lookup { Lookup { bytes: [u8(0); 64], bits: [u8(0); 64] } }

pub inline fn Lookup.of(squares: [u8]) -> Lookup {
  require squares.size == 64

  var bytes = [u8(0); 64], bits = [u8(0); 64]
  for k in 0..64 {
    (bytes[k], bits[k]) = (squares[k] >> 3, single_bits[squares[k] % 16])
  }

  Lookup { bytes, bits }
}

pub inline fn Lookup.set(edit self, lane: Int, square: u16) {
  (@bytes[lane], @bits[lane]) = (u8(square >> 3), single_bits[square % 8])
}

// Returns a bit for each lane whose square is in the Half that has these words.
pub inline fn Lookup.find(self, low: u64, high: u64) -> u64 {
  words = [low, high]
  var table = [u8(0); 16], hits = [u8(0); 64], found: u64 = 0
  for k in 0..16 { table[k] = u8.wrap(words[k / 8] >> (8 * (k % 8))) }
  for k in 0..64 { hits[k] = table[@bytes[k] % 16] & @bits[k] }
  for k in 0..64 {
    found |= if hits[k] != 0 { u64(1) << k } else { 0 }
  }

  found
}

// Does the same for a lookup whose squares are numbered as on a whole board.
pub inline fn Lookup.find_in<n>(self, squares: Board<n>) -> u64 {
  var table = [u8(0); 16 * n], hits = [u8(0); 64], found: u64 = 0
  for k in 0..16 * n { table[k] = u8.wrap(squares.words[k / 8] >> (8 * (k % 8))) }
  for k in 0..64 { hits[k] = table[@bytes[k] % (16 * n)] & @bits[k] }
  for k in 0..64 {
    found |= if hits[k] != 0 { u64(1) << k } else { 0 }
  }

  found
}

// Takes from another lookup the lanes that have a bit in `lanes`.
pub inline fn Lookup.blend(self, other: Lookup, lanes: u64) -> Lookup {
  var bytes = [u8(0); 64], bits = [u8(0); 64]
  for k in 0..64 {
    bytes[k] = if (lanes >> k) & 1 != 0 { other.bytes[k] } else { @bytes[k] }
  }

  for k in 0..64 {
    bits[k] = if (lanes >> k) & 1 != 0 { other.bits[k] } else { @bits[k] }
  }

  Lookup { bytes, bits }
}

// Some of a board's squares in an order, with a lookup for each 64 of them.
pub type Ranking { squares: List<u16>, lookups: List<Lookup> }

pub fn Ranking.new(take squares: List<u16>) -> Ranking {
  lookups = squares.chunks(64).map(chunk => {
    var lookup = Lookup.empty()
    for lane, square in chunk { lookup.set(lane, square) }
    lookup
  })

  Ranking { squares, lookups }
}

pub simd fn Ranking.first_in<n>(self, board: Board<n>) -> Int? {
  for at, lookup in @lookups {
    found = lookup.find_in(board)
    if found != 0 { return @squares[64 * at + found.trailing_zeros()] }
  }

  none
}
