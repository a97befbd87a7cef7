# Notes

## Open questions
None.

## Rules that must always hold
1. My pieces fill the first silhouette exactly, with no gaps or overlaps, and the very same pieces
   fill the second.
2. No piece falls apart: its squares are joined along full edges, and not just at corners.
3. No piece is smaller than the size that I asked for.
4. If my material is one-sided, no piece has to be turned over.
5. I'm never told that a cut has the fewest pieces, or that there's no cut, unless that's so.
6. The pictures show the cut that was found at every width, and I can tell each piece from its
   neighbors. None is wider than the page unless I'm told so.
7. I'm never shown a cut in which two pieces could be one: they share an edge in the first silhouette,
   and one move that my material allows lays them both on their two places in the second.
8. A puzzle within the limits is never refused for its size, and one beyond them is never searched.
9. Cutting along a template's red lines gives just the pieces of the cut that I picked, at the size
   that I asked for, and trays that they fit with my play. That's so with `--nest` or without it.
10. If I cut a template's lines in the file's order, I never cut a stretch twice, or cut wood that has
    already come loose.
11. If I ask for a template, I get all of it or none, and I'm told truly which.
12. A run never changes either of my drawings.

## Other rules
### The search
- Two cuts count as one if they make the same set of pieces, however those are arranged.
- The runners-up needn't be the next best that exist. Other ways to share out the squares under the
  same moves are skipped unless they're better.
- With a minimum size of 1, a cut is always found, however low the effort.
- The count of overlays measures work, and weights cheap and costly steps to do so. A run stops early
  if it has tried every choice of moves, or can't better the cuts that it has. On a very large puzzle
  it may go past `--effort`.
- Pieces that could be one are joined when the search is over, which isn't counted as overlays. A cut
  that then has more pieces than another, or the same pieces, isn't drawn.
- A silhouette that's too large is refused before the areas are compared. If its file also has a stray
  symbol, that's what is reported.

### The pictures
- A square is 3 columns wide between its outlines. If the wider picture doesn't fit the page, both get
  squares of 2 columns, or else of 1, but never too few for the longest name. If that's still too wide,
  they're drawn whole, after the warning `dissect: the pictures need N columns`.
- The two arrangements go side by side if they fit the page, and otherwise the first goes above the
  second. Squares are never narrowed just to put them side by side. The list of pieces and the last
  line may be wider than the page.
- A number that can be given to an option has no commas. Those are a cut's number, and the columns in
  that warning.
- Pieces are named A to Z and then AA, AB and so on, from the largest down. In a square of 2 columns, a
  name of one letter stands on the left.
- A piece is described as flipped only if no turn would put it in its place.
- On a terminal with 256 colors, the pieces are colored, unless `NO_COLOR` is set.

### A template's options and its file
- A template's options need `--template`, and don't change the cuts. They're checked before the
  drawings are read. Its name ends in `.svg` in small letters.
- A length is written in plain digits, such as 12, 12.5 or .25. A sign, an exponent, a point with
  nothing after it and a third decimal are refused, even if that decimal is 0.
- If the file is one of the drawings, by any path or link, that's bad input: `dissect: the template
  would replace the drawing a.svg`. It's checked after the other options, and if the file is both
  drawings, the first is named. A copy of a drawing is replaced like any other file.
- The template is written before the cuts are printed, so it's kept even if the output is lost.
- If a search finds no cut, `dissect: no cut was found, so t.svg wasn't written` comes before the last
  line, an old file stays as it was, and the exit code is 1.
- If there's no Cut N, or the file can't be written, the cuts are still printed, standard error says
  why, an old file stays as it was, and the exit code is 3. That includes a name that has come to lead
  to a drawing during the search, a disk that won't say whether it does, and an old file that can't be
  read, since it couldn't be put back.
- If the disk fails just after the new file is in place, the old one is put back. Should that fail
  too, the whole new template stays, though I'm told that it couldn't be written.

### What's in a template
- It has three groups, in a row and 5 mm apart. `pieces` is the first silhouette, cut as in its
  picture, with each piece's name in its first square. `first-tray` and `second-tray` are rectangles,
  one square larger than their silhouette's box on every side. Each opening is the silhouette, with its
  squares grown by the play.
- With `--nest`, the pieces and their names belong to `first-tray`, with each square in the middle of
  its grown square. The scrap that the play leaves round them isn't counted as a loose bit. With no
  play, a line that they share with the tray counts once in the length to cut.
- A group's names come first. Then come the lines between pieces, round loose bits and round holes,
  mixed together, then the rest of the silhouette's outline, the rest of the opening's, and the
  rectangle. Every edge of a hole or a loose bit counts as a line round it, even the outline of an
  island inside it.
- Within each of those steps, the lines across come first, and then the lines down, from the left. No
  line frees the wood that the rest of it runs through, from whichever end it's cut.
- A straight run is one line even where it passes from one piece to the next, or through a corner at
  which two squares touch. It's two where it changes its kind, as from a seam to a hole's edge.
- Red lines are 0.01 mm wide. A name's type is half a square high, or a third for two letters, or a
  quarter for three.
