// The most memory that some data can take, in bytes.
//
// What it takes now depends on its history. A sorted map's blocks are full if its keys came in
// order, and as little as half full if they didn't, so a reload can need twice what the running
// server did. A footprint is the same after a reload, and covers the worst. The sizes that go into
// it were measured, with the allocator's overhead, and test/reload.py tries them.

pub data Footprint {
  kept: Int = 0,     // for good
  passing: Int = 0,  // for quotes and executions, which marks can drop
  unused: Int = 0,   // the part of those that's only needed when alerts are raised
}

pub fn Footprint.total(self) -> Int { @kept + @passing }

pub fn Footprint.plus(self, other: Footprint) -> Footprint {
  Footprint {
    kept: @kept + other.kept,
    passing: @passing + other.passing,
    unused: @unused + other.unused,
  }
}

// Above 128 bytes, the allocator has four sizes for each doubling.
pub fn of_text(text: Str) -> Int {
  step = if text.size <= 128 { 16 } else { power_of_two_from(text.size) / 8 }
  text.size.round_up(step) / 16 * 17
}

// What `more` entries add to a Map of `count`. It has slots up to the next power of two, and each
// entry holds `entry_size` bytes outside its slot.
pub fn of_map_growth(count: Int, more: Int, slot_size: Int, entry_size: Int) -> Int {
  (power_of_two_from(count + more) - power_of_two_from(count)) * slot_size + more * entry_size
}

fn power_of_two_from(least: Int) -> Int {
  if least == 0 { 0 } else { 1 << (least - 1).bit_width() }
}
