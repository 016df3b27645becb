// The desk's whole memory budget: why it stops growing, and why it may not start.
//
// In shares of the memory limit:
// - At 70%, less what's kept back, the desk stops taking layers and losses (`has_room_to_grow`).
// - At 78%, the store refuses even a reversal, if it makes a row grow. Until then, `owner.save`
//   lets a reversal use memory that other changes can't.
// - At 93%, the runtime stops tasks, so nobody is answered.
//
// A running desk stays short of the last two by stopping at the first, and by keeping connections
// to a tenth. But one that restarts may have a lower limit, or need more for the same rows. So it
// measures how far it is from them before it listens (`room_to_serve`).
//
// These numbers were measured, since the library's guides give few of them. The scripts
// test/full-*.sh and slow/large-and-restarted.sh check them on the built program.
import error
import net
import runtime
import server/config
import server/listener
import ./desk { Desk }
import ./units { max_name_size, Reference }

// ## What a connection takes

const bytes_per_connection = 32 << 10
const long_lived_bytes_per_connection = 10 << 10  // This is part of the above.

// The listener admits as many connections as fit in half of the memory limit, but the desk may fill
// 70% of it. So it's told that each takes five times what it does, which keeps them to a tenth.
pub const listener_bytes_per_connection = 5 * bytes_per_connection

// ## What reversals may take
//
// A reversal adds no row. But it can give its layer a `latest` with a longer reference, which makes
// the account's row grow. However many there are, the row never grows past the longest reference.

claim every reference: Reference { reference.size <= max_name_size }

// The most that reversals could add to a layer whose `latest` has this size.
fn reversal_bytes(latest_size: Size) -> Size {
  require latest_size <= max_name_size

  claim result <= worst_reversal_bytes

  store_overhead_factor * (max_name_size - latest_size)
}

const store_overhead_factor = 2

// Startup adds up `reversal_bytes` for the layers as they are. A request has no time to visit them
// all, so it keeps this much for each, which is never less.
const worst_reversal_bytes = store_overhead_factor * max_name_size

// ## When the desk stops growing

// Under a small memory limit, the 30% that the desk can't fill is too little for the program's
// code, which takes up to 4 MB, as well as its connections.
const bytes_kept_for_server = 4 << 20

// Whether the desk may take another layer or loss. The 70% is the library's own mark.
pub fn has_room_to_grow(layer_count: Size) -> Bool {
  kept = layer_count.checked_mul(worst_reversal_bytes)?.checked_add(bytes_kept_for_server)
    else panic("the layers fit in memory")
  config.has_memory_for_growth(kept)
}

// ## Whether the desk can start

// Once long-lived memory is past this share of the limit, the store refuses any change that makes a
// row grow, even after `allow_when_full`.
const store_limit_percent = 78

// Once all memory is past this share, the runtime stops even the smallest task.
const task_limit_percent = 93

// Serving takes some long-lived memory of its own, and brings in more of the program's code.
const long_lived_bytes_to_serve = 1 << 20
const code_bytes_to_serve = 1 << 20

// How much of a service there's room for, beside the data that has just been read.
pub type Room =
  | enough
  | fewer_connections(Int)  // This many fit, which is over a quarter of the usual number.
  | too_little

pub fn room_to_serve(desk: Desk, usual: listener.Options) -> Room {
  usual_connections = usual.effective_max_connections()
  for_reversals = desk.sum_over_latest(latest => reversal_bytes(latest.size))
  room_for(connections_that_fit(for_reversals), usual_connections)
}

fn room_for(connections: Int, usual_connections: Int) -> Room {
  if connections >= usual_connections { return :enough }
  if connections <= usual_connections / 4 { return :too_little }
  :fewer_connections(connections)
}

// How many connections the desk can serve without stopping a task or refusing a reversal, even once
// reversals have taken `for_reversals` bytes.
fn connections_that_fit(for_reversals: Size) -> Int {
  limit = runtime.read(:memory_limit) else return Int.max_value()
  one_percent = limit / 100
  to_come = for_reversals + long_lived_bytes_to_serve

  long_lived_room = store_limit_percent * one_percent - measure(:memory_long_lived) - to_come
  if long_lived_room <= 0 { return 0 }

  room = task_limit_percent * one_percent - measure(:memory) - to_come - code_bytes_to_serve
  if room <= 0 { return 0 }
  min(long_lived_room / long_lived_bytes_per_connection, room / bytes_per_connection)
}

// Replaying a journal can take far more memory than its rows need. So a desk that's short may gain
// room by rewriting the journal with just the rows, and reading that.
pub fn Room.is_worth_compacting(self) -> Bool {
  match self {
    :enough => false

    // If the data is below the mark where a desk stops growing, it's the program's code that's in
    // the way. Reading the data again would only bring in more of that.
    :fewer_connections(_) => not config.has_memory_for_growth()
    :too_little => true
  }
}

// The listener's settings for this much room. With too little, it fails, and the program exits
// with 2.
pub fn Room.listener_options(self, usual: listener.Options) -> listener.Options {
  match self {
    :enough => usual
    :fewer_connections(count) => listener.Options { ..usual, max_connections: count }
    :too_little => fail needs_more_memory()
  }
}

fn needs_more_memory() -> error.Error {
  megabytes = measure(:memory_long_lived).ceil_div(1 << 20)
  config.exit_error(
    2,
    "the desk needs more memory for its {megabytes} MB of data, so raise its limit (STET_MEMORY)",
  )
}

fn measure(metric: net.Metric) -> Size {
  bytes = runtime.read(metric) else panic("memory that's limited is measured")
  Size.of(bytes) else panic("it's a count of bytes")
}
