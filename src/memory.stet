// How much of a service the memory limit allows, beside the data that has just been read.
//
// These numbers were measured, since the library's guides give few of them. test/restart.sh and
// slow/restart.sh check them on the built program.
import error
import net
import runtime
import server/config

// Once long-lived memory is past this share of the limit, the store refuses any change that makes a
// row grow, even after `allow_when_full`.
const store_limit_percent = 78

// Once all memory is past this share, the runtime stops even the smallest task.
const task_limit_percent = 93

// Serving takes some long-lived memory of its own, and brings in more of the program's code.
const long_lived_bytes_to_serve = 1 << 20
const code_bytes_to_serve = 1 << 20

pub const bytes_per_connection = 32 << 10
const long_lived_bytes_per_connection = 10 << 10  // This is part of the above.

// How many connections the desk can serve without stopping a task or refusing a reversal, even once
// reversals have added `growth` bytes to its rows.
pub fn connections_that_fit(growth: Size) -> Int {
  limit = runtime.read(:memory_limit) else return Int.max_value()
  one_percent = limit / 100
  to_come = 2 * growth + long_lived_bytes_to_serve  // Doubling allows for the store's overhead.

  long_lived_room = store_limit_percent * one_percent - measure(:memory_long_lived) - to_come
  if long_lived_room <= 0 { return 0 }

  room = task_limit_percent * one_percent - measure(:memory) - to_come - code_bytes_to_serve
  if room <= 0 { return 0 }
  min(long_lived_room / long_lived_bytes_per_connection, room / bytes_per_connection)
}

// The failure that ends the program with 2.
pub fn too_little() -> error.Error {
  megabytes = measure(:memory_long_lived).ceil_div(1 << 20)
  config.exit_error(
    2,
    "the desk needs more memory for its {megabytes} MB of data, so raise its limit (STET_MEMORY)",
  )
}

fn measure(metric: net.Metric) -> Size {
  bytes = runtime.read(metric) else panic("memory that's limited is measured")
  Size.of(bytes) else panic("it's a count of bytes")
}
