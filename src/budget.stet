// Work is counted in overlays and not in seconds, so that a search gives the same answer on any
// machine. An overlay is one patch or piece that's laid over the silhouettes and tested.
pub type Budget { pub readonly limit: Int, pub readonly spent: Int = 0 }

pub fn Budget.new(limit: Int) -> Budget { Budget { limit } }

pub inline fn Budget.spend(edit self, overlays: Int) { @spent += overlays }

pub fn Budget.left(self) -> Int { max(@limit - @spent, 0) }

// Once this is true it stays true, so a search that ends without it skipped nothing.
pub inline fn Budget.is_spent(self) -> Bool { @spent >= @limit }
