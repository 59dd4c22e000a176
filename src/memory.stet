// Decides, before any table is made, whether a request fits in the memory that the user allows.
import ./request { Listing, Request }
import ./totals { TableBytes }

const mebibyte = 1 << 20

// For all but the tables: the code, the threads' stacks, a few bytes for each prime up to the
// limit's fourth root, and the unused end of each table's last huge page.
const overhead_bytes = 16 * mebibyte

// The allowance is in bytes.
pub data Refusal { needed_mebibytes: Int, allowance: Int }

// The need covers this many cores, whatever the machine has. Any more have to fit in what's spare.
const counted_cores = 4

fn bytes_for(tables: TableBytes) -> Int {
  overhead_bytes + tables.shared + counted_cores * tables.per_core
}

fn bytes_needed(request: Request) -> Int { bytes_for(totals.table_bytes(request)) }

// How many cores can work on these tables within the allowance. It's none if any number can.
pub fn most_cores(tables: TableBytes, allowance: Int) -> Int? {
  require bytes_for(tables) <= allowance
  claim if result is some(count) {
    count >= 1 and overhead_bytes + tables.shared + count * tables.per_core <= allowance
  }

  if tables.per_core == 0 { return none }
  (allowance - overhead_bytes - tables.shared) / tables.per_core
}

pub fn admit(request: Request, allowance: Int) {
  claim fails == (bytes_needed(request) > allowance)

  // The amount in a refusal is enough, and a mebibyte less isn't.
  claim if fails Refusal { needed_mebibytes, .. } {
    (needed_mebibytes - 1) * mebibyte < bytes_needed(request) <= needed_mebibytes * mebibyte
  }

  refuse_above(allowance, bytes_needed(request))
}

// A list also works out the unrestricted total, once it's done with the classes' tables.
fn list_bytes_needed(listing: Listing) -> Int {
  max(bytes_for(totals.listing_bytes(listing)), bytes_needed(listing.whole()))
}

pub fn admit_list(listing: Listing, allowance: Int) {
  claim fails == (list_bytes_needed(listing) > allowance)
  claim if fails Refusal { needed_mebibytes, .. } {
    (needed_mebibytes - 1) * mebibyte < list_bytes_needed(listing) <= needed_mebibytes * mebibyte
  }

  refuse_above(allowance, list_bytes_needed(listing))
}

inline fn refuse_above(allowance: Int, needed: Int) {
  if needed > allowance {
    fail Refusal { needed_mebibytes: needed.ceil_div(mebibyte), allowance }
  }
}

pub fn Refusal.message(self) -> Text {
  allowed = if @allowance % mebibyte == 0 {
    "{@allowance / mebibyte} MiB"
  } else {
    "{@allowance} bytes"
  }

  "this needs {@needed_mebibytes} MiB of memory, but the allowance is {allowed}. "
    + "To run it, add --memory {@needed_mebibytes}M"
}
