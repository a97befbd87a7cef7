# Reviews

## 2027-01-08, after `--nest`
**No bug was found.**

### What was tried
- About 23,000 random pairs of 1 to 1,000 squares, with holes, islands, corner touches and scattered
  parts. A new checker read back the pictures, the moves and the templates: every line, its order, the
  names and the `Wrote` line, with and without `--nest`, from no play to the most. Up to 9 squares, it
  also compared Cut 1 with a list of every cut.
- About 4,000 more pairs, timed at a tenth of the default effort, and `--show` up to a million. Lines,
  combs, checkerboards and scatters of 1,000 squares took at most 35 s and 4.8 GB, as README.md says.
- Drawings with CRLF, a byte order mark or tabs, or from a pipe. The edges of the numeric options.
  Terminals of 0 to 200 columns. Templates written to links, a folder, a pipe and a full disk, and by
  six runs at once.

### For the owner to decide
1. **With `--nest`, a piece inside a hole comes loose before its outline is cut.** Try
   `#####/#...#/#.#.#/#...#/#####` and `######/######/#####.` (a slash starts a row) with
   `--template t.svg --nest`. Step 2 frees piece D as a square of 10.4 mm, and only step 3 cuts it to
   10 mm. If it drops or shifts in between, it won't fit. Without `--nest`, D is cut to size as it's
   freed. This is the ticket's order, and README.md warns of it, but the run says nothing. Should the
   run warn, or the order change for such a piece?
2. **`--show` changes which cuts are found,** so a template can be of another cut than the one that you
   chose. In shapes/batch/, kettle-68.txt and rabbit-68.txt give 5 pieces with `--show 1`. Run them
   with `--template t.svg` in its place, and the template has 6. Raising `--show` for a higher `--pick`
   does the same: fish-64.txt and house-64.txt have another Cut 1 with 4 than with 3. The run's own
   pictures do match its template. Should the cuts be the same whatever `--show` is?
3. **"No cut has fewer than N pieces" doesn't mean that Cut 1 is the best,** since its smallest piece
   may be beaten. Try these two:

       .#.#...../.####..../.######../..#####../########./#########/######.#./######.../..#.#....
       #################/#################/###############..

   Cut 1 has 5 pieces, the smallest of 6 squares. With `--min-size 7` it has 5 pieces, the smallest of
   8. The first search ran out of effort, and the last line doesn't show that, though README.md said
   that it did. Should the last line say when a larger smallest piece may exist?
4. **`--template` replaces a drawing without a word** if FILE is that drawing, or a link to it. That
   takes a name that ends in `.svg`, so it's unlikely. Should it be refused?
