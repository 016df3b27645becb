// A simulated desk has no memory limit, so these tests begin at the refusal. test/full-of-layers.sh
// and slow/full-for-a-minute.sh fill a real one.
import system { FakeLog }
import tasks

with Log = FakeLog.new()

fn store_failure(cause: error.Cause) -> error.Error { error.new_with_cause(507, "full", cause) }

// Both the desk and its store refuse requests for lack of memory.
fn refuse_for_lack_of_memory(by_store: Bool) {
  if by_store {
    expect reply_to_failure(store_failure(:no_memory)) is :not_saved
  } else {
    log_lack_of_memory("memory is nearly full")
  }
}

test "the first refusal for lack of memory is logged at once, and the next a minute later" {
  refuse_for_lack_of_memory(each(false, true))
  expect Log.lines.size == 1

  by_store = each(false, true)
  for _ in 0..999 {
    _ = tasks.sleep(60ms)
    refuse_for_lack_of_memory(by_store)
  }

  expect Log.lines.size == 1

  _ = tasks.sleep(61ms)
  refuse_for_lack_of_memory(by_store)
  expect Log.lines.size == 2
}

test "a long quiet spell doesn't earn a burst of lines" {
  refuse_for_lack_of_memory(false)
  _ = tasks.sleep(1h)
  for _ in 0..10 { refuse_for_lack_of_memory(false) }
  expect Log.lines.size == 2
}

test "a full disk is logged each time, and doesn't hide a lack of memory" {
  for _ in 0..2 {
    expect reply_to_failure(store_failure(:full)) is :not_saved
    refuse_for_lack_of_memory(true)
  }

  expect Log.lines.size == 3
}
