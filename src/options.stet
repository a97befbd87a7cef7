// The command line. The comments on `Options` are the help.
import cli
import ./cut { MinSize }
import ./solve { Positive }

// Cuts the first silhouette into a few pieces that rearrange into the second. Each is a text file,
// with # for a square and a period or a space for a gap.
pub data Options {
  first: cli.File,
  second: cli.File,
  min_size: MinSize = 1,  // the fewest squares that a piece may have
  one_sided: Bool,        // never flip a piece over
  effort: Positive?,      // how many millions of overlays to try, if not a few seconds' worth
  show: Positive = 3,     // the most cuts to draw
  seed: Int = 0,          // another number gives another search
  width: Positive?,       // the columns on the page, if not the terminal's, or else 100
  template: cli.File?,    // also write an SVG of a cut and its trays, for a laser cutter
  pick: Positive?,        // the cut that the template is of, if not Cut 1
  square: Text?,          // a square's side in the template, from 2 to 100 mm, if not 10
  play: Text?,            // the slack in a tray, from 0 to less than half a square, if not 0.2 mm
  nest: Bool,             // cut the template's pieces out of the first tray, to save wood
}

pub Options is cli.Cli {
  first as "FIRST",
  second as "SECOND",
  min_size as "-m --min-size N",
  effort as "-e --effort N",
  show as "-n --show N",
  width as "--width N",
  template as "--template FILE",
  pick as "--pick N",
  square as "--square MM",
  play as "--play MM"
}
