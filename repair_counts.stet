// Counts the repairs that came after each data packet in the window. A repair comes after the
// newest packet that it selects.

import ./core/solver { Boundary, WindowSize }
import ./settings { max_repair_rate }

// No rate puts more repairs than this after one data packet. Any more only filled a pause or
// followed the end, and would swamp the others if they were counted.
pub const max_repair_count = max_repair_rate / 100
pub type RepairCount = Int where 0 <= it <= max_repair_count

// A packet takes over the count of the one that it pushes out of the window.
pub type RepairCounts { counts: List<RepairCount> } where counts.size > 0

pub fn RepairCounts.new(window: WindowSize) -> RepairCounts {
  RepairCounts { counts: List.filled(window, RepairCount(0)) }
}

pub fn RepairCounts.add_after(edit self, number: Boundary) {
  edit count = @counts[number % @counts.size]
  count = min(count + 1, max_repair_count)
}

// Call this as a packet leaves the window.
pub fn RepairCounts.remove(edit self, number: Boundary) -> RepairCount {
  replace(edit @counts[number % @counts.size], 0)
}
