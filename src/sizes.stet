// The lengths in a template, and how they're read and written.

pub type Mm = Decimal(2)

pub type SideLength = Mm where 2 <= it <= 100

// The side of a square, and the slack in a tray. A gap of one square is never closed by the play.
pub data Sizes { square: SideLength, play: Mm } where 0 <= play < square - play

// Reads plain digits with up to two decimals. `Mm.read` alone also takes +1, 1e1 and 1.500.
pub fn read_length(text: Str) -> Mm? {
  (whole, decimals) = text.cut('.')
  if not is_digits(whole) { return none }
  if decimals is some(digits) and not (is_digits(digits) and 1 <= digits.size <= 2) { return none }
  Mm.read(text)
}

fn is_digits(text: Str) -> Bool { text.bytes.all(symbol => symbol.is_digit()) }

pub fn plain(length: Mm) -> Text { length.text().without_trailing_zeros() }
pub fn with_commas(length: Mm) -> Text { plain(length).with_commas() }
