// The most memory that some data can take, in bytes.
//
// What it takes now depends on its history. A sorted map's blocks are full if its keys came in
// order, and as little as half full if they didn't, so a reload can need twice what the running
// server did. A footprint is the same after a reload, and covers the worst. The sizes that go into
// it are in sizes.stet.
//
// Each part of the Desk counts for itself. It has a `footprint`, and says the most growth for each
// change that can be refused for memory. What would take a search to add up is kept as a running
// total, by the part's own methods.

pub data Footprint {
  kept: Int = 0,      // for good
  passing: Int = 0,   // for quotes and executions, which marks can drop
  reserved: Int = 0,  // the part of those that isn't in use until alerts are raised
}

pub fn Footprint.total(self) -> Int { @kept + @passing }

pub fn Footprint.plus(self, other: Footprint) -> Footprint {
  Footprint {
    kept: @kept + other.kept,
    passing: @passing + other.passing,
    reserved: @reserved + other.reserved,
  }
}
