// The most that each kind of data takes in memory, in bytes, with the allocator's overhead.
//
// Every number here was measured, and depends on the toolchain and on the layout of the types. When
// either changes, measure again and run the scripts in test/. README.md's table for catching up is
// worked out from these.

// ## The allocator

// Even a new process can leave this much in partly used pages.
pub const partly_used_pages = 3 << 20

// Allocations go up in steps of 16 bytes as far as 128, and then have four sizes for each doubling.
const small_step = 16
const max_small_allocation = 128
const steps_per_doubling = 4

// The allocator uses a byte of its own for this many that it hands out.
const bytes_per_overhead_byte = 16

pub fn of_text(text: Str) -> Int {
  claim text.size <= result <= 2 * text.size + 17
  claim never panics

  step = if text.size <= max_small_allocation {
    small_step
  } else {
    power_of_two_from(text.size) / (2 * steps_per_doubling)
  }

  allocated = text.size.round_up(step)
  allocated + allocated / bytes_per_overhead_byte
}

fn power_of_two_from(least: Int) -> Int {
  if least == 0 { 0 } else { 1 << (least - 1).bit_width() }
}

// ## Symbols and venues

// A Map has slots up to the next power of two, and each entry holds more outside its slot.
pub data MapSizes { slot: Int, outside_slot: Int }

pub const symbols = MapSizes { slot: 100, outside_slot: 34 }
pub const venues = MapSizes { slot: 135, outside_slot: 90 }  // of one symbol, with empty books

// What `more` entries add to a Map of `count`.
pub fn MapSizes.growth(self, count: Int, more: Int) -> Int {
  (power_of_two_from(count + more) - power_of_two_from(count)) * @slot + more * @outside_slot
}

// ## Quotes

// Every quote has a slot, which includes its share of the runs, and a large one has an entry in a
// second map too.
data QuoteSizes { slot: Int, large: Int }

// Even a sorted map whose keys came in order may have room for twice as many. If they didn't, it
// has split its blocks too.
const ordered_quote = QuoteSizes { slot: 36, large: 62 }
const disordered_quote = QuoteSizes { slot: 44, large: 76 }

const empty_map_of_large_quotes = 100

// The quotes of one book, of which `large_count` have prices that don't fit their slots.
pub fn of_quotes(count: Int, large_count: Int, is_disordered: Bool) -> Int {
  (quote, slots, large_entries) = if is_disordered {
    (disordered_quote, with_split_blocks(count), with_split_blocks(large_count))
  } else {
    (ordered_quote, count, large_count)
  }

  large = if large_count == 0 { 0 } else { empty_map_of_large_quotes + large_entries * quote.large }
  slots * quote.slot + large
}

// A small sorted map splits its blocks until they hold 64 entries or fewer, which wastes more. So
// each of its first 420 entries counts for four sevenths of another.
const small_block_entries = 64
const small_map_entries = 420
const wasted_sevenths = 4

fn with_split_blocks(count: Int) -> Int {
  if count <= small_block_entries { return count }
  count + min(count, small_map_entries) * wasted_sevenths / 7
}

// ## Executions and notices

// Both allow for half-empty blocks.
pub const execution = 220  // without its texts
pub const notice = 150     // with the longest name

// ## Alerts

// An alert's place in the list of alerts, without its texts.
pub const alert = 260

// While that list grows, a copy that's up to an eighth larger is in memory too.
pub const alert_in_grown_list = 293

// An unassigned alert, with the longest texts.
pub const largest_alert = 420

// A supervisor's disposition is behind a pointer. This leaves out its note.
pub const frozen_disposition = 68
