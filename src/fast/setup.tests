// Sets a puzzle up for each search, so that tests can compare the two.
import ../cut { Puzzle }
import ../overlays { Overlays, overlays_of }
import ./grid { Grid, PlainBoard }
import ./patches { Patches }

pub fn fast_tables<n>(puzzle: Puzzle) -> (Box<Grid<n>>, Patches<n>) {
  grid = Grid.new<n>(puzzle)
  patches = Patches.of(grid) else panic("there are few patches")
  (grid, patches)
}

pub fn plain_overlays(puzzle: Puzzle) -> Overlays<PlainBoard> { overlays_of<PlainBoard>(puzzle) }

// Returns the fast search's number for a square of the plain search.
pub fn fast_number<n>(grid: Grid<n>, square: Int) -> Int {
  grid.number(square / grid.area, square % grid.area)
}
