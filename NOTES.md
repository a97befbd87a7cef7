# Notes

## Open questions
None.

## Rules that must always hold
1. My pieces fill the first silhouette exactly, with no gaps or overlaps, and the very same pieces
   fill the second.
2. No piece falls apart: its squares are joined along full edges, and not just at corners.
3. No piece is smaller than the size that I asked for.
4. If my material is one-sided, no piece has to be turned over.
5. I'm never told that a cut has the fewest pieces, or that there's no cut, unless that's so.
6. The pictures show the cut that was found at every width, and I can tell each piece from its
   neighbors. None is wider than the page unless I'm told so.
7. I'm never shown a cut in which two pieces could be one: they share an edge in the first silhouette,
   and one move that my material allows lays them both on their two places in the second.
8. A puzzle within the limits is never refused for its size, and one beyond them is never searched.
9. Cutting along a template's red lines gives just the pieces of the cut that I picked, at the size
   that I asked for, and trays that they fit with my play. That's so with `--nest` or without it.
10. If I cut a template's lines in the file's order, I never cut a stretch twice, or cut wood that has
    already come loose.
11. If I ask for a template, I get all of it or none, and I'm told truly which.
12. A run never changes either of my drawings.

## Other rules
- Two cuts count as one if they make the same set of pieces, however those are arranged.
- A piece is described as flipped only if no turn would put it in its place.
- With a minimum size of 1, a cut is always found, however low the effort.
- The count of overlays measures work, and weights cheap and costly steps to do so. A run stops early
  if it has tried every choice of moves, or can't better the cuts that it has. On a very large puzzle
  it may go past `--effort`.
- Pieces that could be one are joined when the search is over, which isn't counted as overlays. A cut
  that then has more pieces than another, or the same pieces, isn't drawn.
- The two arrangements go side by side if they fit the page, and otherwise the first goes above the
  second. Squares are never narrowed just to put them side by side. The list of pieces and the last
  line may be wider than the page.
- The warning that the pictures don't fit comes before them.
- A number that can be given to an option has no commas. Those are a cut's number, and the columns in
  that warning.
- Pieces are named A to Z and then AA, AB and so on, from the largest down. In a square of 2 columns, a
  name of one letter stands on the left.
- A silhouette that's too large is refused before the areas are compared. If its file also has a stray
  symbol, that's what is reported.
- A length is written in plain digits, such as 12, 12.5 or .25. A sign, an exponent, a point with
  nothing after it and a third decimal are refused, even if that decimal is 0.
- A template's name ends in `.svg` in small letters. Its options are checked before the drawings are
  read. Whether it's one of the drawings is checked last of those, and if it's both, the first is named.
- If the template's name comes to lead to a drawing during the search, or the disk won't say whether it
  does, that's a template that can't be written: the cuts are printed, and the exit code is 3.
- Every edge of a hole or a loose bit counts as a line round it, even the outline of an island inside
  it.
- With `--nest`, the scrap that the play leaves round the pieces isn't counted as a loose bit. With no
  play, a line that the pieces share with the tray counts once in the length to cut.
- Within each step of the order of cutting, the lines across come first, and then the lines down, from
  the left. No line frees the wood that the rest of it runs through, from whichever end it's cut.
- A straight run is one line even where it passes from one piece to the next, or through a corner at
  which two squares touch. It's two where it changes its kind, as from a seam to a hole's edge.
- Red lines are 0.01 mm wide. A name's type is half a square high, or a third for two letters, or a
  quarter for three.
- The template is written before the cuts are printed, so it's kept even if the output is lost.
- "No cut was found, so FILE wasn't written" only follows a search, and comes before the last line. If
  the input is refused, or there's no Cut N, that reason is all that's said.
- An old template that can't be read isn't replaced, since it couldn't be put back after a failure.
