// Work is counted in overlays and not in seconds, so that a search gives the same answer on any
// machine. An overlay is one patch or piece that's laid over the silhouettes and tested.
pub type Budget { pub readonly limit: Int, pub readonly spent: Int = 0 }

pub fn Budget.new(limit: Int) -> Budget { Budget { limit } }

pub inline fn Budget.spend(edit self, overlays: Int) { @spent += overlays }

// Spends the same for each of some steps, but not for any that would begin once it's all spent.
pub inline fn Budget.spend_each(edit self, steps: Int, overlays: Int) {
  require steps >= 0, overlays > 0
  claim @spent >= old @spent

  if steps * overlays <= @left() {
    @spend(steps * overlays)
  } else {
    @spend(@left().round_up(overlays))
  }
}

pub fn Budget.left(self) -> Int { max(@limit - @spent, 0) }

// Once this is true it stays true, so a search that ends without it skipped nothing.
pub inline fn Budget.is_spent(self) -> Bool { @spent >= @limit }
