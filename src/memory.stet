// Decides, before any table is made, whether a request fits in the memory that the user allows.
import ./request { Request }
import ./totals

const mebibyte = 1 << 20

// For all but the tables: the code, the threads' stacks, a few bytes for each prime up to the
// limit's fourth root, and the unused end of each table's last huge page.
const overhead_bytes = 16 * mebibyte

// The allowance is in bytes.
pub data Refusal { needed_mebibytes: Int, allowance: Int }

fn bytes_needed(request: Request) -> Int { overhead_bytes + totals.table_bytes(request) }

pub fn admit(request: Request, allowance: Int) {
  claim fails == (bytes_needed(request) > allowance)

  // The amount in a refusal is enough, and a mebibyte less isn't.
  claim if fails Refusal { needed_mebibytes, .. } {
    (needed_mebibytes - 1) * mebibyte < bytes_needed(request) <= needed_mebibytes * mebibyte
  }

  needed = bytes_needed(request)
  if needed > allowance {
    fail Refusal { needed_mebibytes: needed.ceil_div(mebibyte), allowance }
  }
}

pub fn Refusal.message(self) -> Text {
  allowed = if @allowance % mebibyte == 0 {
    "{@allowance / mebibyte} MiB"
  } else {
    "{@allowance} bytes"
  }

  "this needs {@needed_mebibytes} MiB of memory, but the allowance is {allowed}. "
    + "To run it, add --memory {@needed_mebibytes}M"
}
