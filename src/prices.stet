// What the costlier and the cheaper kinds of work count as, in overlays. The plain search and the
// fast one have to charge the same, or they'd stop at different points. Any other step counts one
// for each patch, piece or square that it tries.

// One random change to a draft, apart from the edits that it makes.
pub const rework = 4

// Taking a hole out of one piece, and growing one piece over the bare squares.
pub const carve = 2
pub const growth = 2

// These steps only glance at each patch, so it takes several to make an overlay.
const scanned_per_overlay = 16
const listed_per_overlay = 16
const tested_per_overlay = 4

// Going through the patches for the one that holds the most gaps.
pub inline fn scan(tried: Int) -> Int { tried / scanned_per_overlay }

// Choosing a wedge's patch from those that hold its square.
pub inline fn wedge(holders: Int) -> Int { 1 + holders / listed_per_overlay }

// Testing the patches that might fill a gap, apart from growing a piece in those that pass.
pub inline fn fill(tested: Int) -> Int { 1 + tested / tested_per_overlay }
