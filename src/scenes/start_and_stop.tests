// Starting with too little memory or a damaged journal, and shutting down.
import runtime
import tasks
import server/scenarios {
  checkpoint, kill, read_file_bytes, run_command, send_sigterm, set_disk_fault, start, wait,
  write_file,
}
import ../main { ask, load_cat, send, sign_in, sign_in_handlers, with_server }

with scenarios

// ## Too little memory

// A simulated desk has no real limit. test/full-and-restarted.sh finds where a built one's is.
test "a desk that's short of memory exits with 2 before it listens, and loses nothing" {
  with_server(() => {
    load_cat()
    confirmed = ask("POST cat storm 800")
    if each(false, true) { kill() } else { send_sigterm() }

    runtime.simulate_memory_shortage(true)
    ended = run_command("--listen 127.0.0.1:8090")
    expect ended.exit_code == 2 and ended.stdout.is_empty()
    expect ended.stderr.contains("needs more memory")

    runtime.simulate_memory_shortage(false)
    start([])
    expect ask("POST cat storm 800") == confirmed.replace("OK", "ALREADY")
  })
}

test "whatever fails while a desk that's short of memory compacts its journal, it loses nothing" {
  with_server(() => {
    load_cat()
    confirmed = ask("POST cat storm 800")
    kill()

    runtime.simulate_memory_shortage(true)
    ended = simulate(() => run_command("--listen 127.0.0.1:8090"))
    expect ended.stdout.is_empty()

    runtime.simulate_memory_shortage(false)
    start([])
    expect ask("POST cat storm 800") == confirmed.replace("OK", "ALREADY")
  })
}

// ## A damaged journal

type Damage =
  | one_byte
  | one_byte_with_no_mark  // Nothing follows the record, as if the kill came before its mark.
  | to_the_end

// Kills the desk, and overwrites its journal, starting in the first record of `reference`.
fn damage_journal(reference: Str, damage: Damage) {
  kill()
  for path in ["data/state.0", "data/state.1"] {
    var journal = read_file_bytes(path) else panic("the journal has two files")
    at = journal.find_bytes(reference) else continue
    end = match damage {
      :one_byte | :one_byte_with_no_mark => at + 1
      :to_the_end => journal.trim_chars("\u{0}").size
    }

    for i in at..end { journal[i] = '#' }
    if damage is :one_byte_with_no_mark {
      record_end = at + journal[at..].find_or_end('\n') + 1
      for i in record_end..journal.size { journal[i] = 0 }
    }

    return write_file(path, journal)
  }

  panic("the loss wasn't in the journal")
}

test "a damaged end of the journal is set aside and logged, and requests sent again restore it" {
  with_server(() => {
    load_cat()
    _ = ask("POST cat storm 800")
    _ = ask("POST cat flood 600")
    damage_journal("flood", each(Damage.one_byte_with_no_mark, Damage.to_the_end))

    since = checkpoint()
    start([])
    expect since.was_logged("weren't complete lines, so they're being removed")
    expect since.was_logged("They were saved in state.torn")
    expect (read_file_bytes("data/state.torn") else []).contains("#")
    expect ask("SHOW cat")
      == "OK limit_left=300 reinstatements_left=2 capacity=2300 total_premium=0 latest=storm"

    expect ask("LOAD cat 100 1000 2 10%").starts_with("ALREADY ")
    expect ask("POST cat storm 800").starts_with("ALREADY ")
    expect ask("POST cat flood 600")
      == "OK retained=100 paid=500 uncovered=0"
        + " within_limit=300 past_limit=200 reinstated=200 premium=20"
        + " limit_left=800 reinstatements_left=1 capacity=1800 total_premium=20 latest=flood"
  })
}

test "a loss that was reversed stays reversed when the requests are sent again after damage" {
  with_server(() => {
    load_cat()
    _ = ask("POST cat storm 800")
    _ = ask("REVERSE cat storm")
    confirmed = ask("POST cat flood 600")
    damage_journal("flood", :to_the_end)

    start([])
    expect ask("POST cat storm 800") == "ERR reversed"
    expect ask("REVERSE cat storm").starts_with("ALREADY ")
    expect ask("POST cat flood 600") == confirmed
  })
}

// After a pause, the store follows a synced record with a mark, so that record isn't the end
// either.
test "damage before a later record or mark stops the start" {
  with_server(() => {
    load_cat()
    _ = ask("POST cat storm 800")
    _ = ask("POST cat flood 600")
    _ = ask("POST cat quake 200")
    damage_journal(each("storm", "flood", "quake"), :one_byte)

    ended = run_command("--listen 127.0.0.1:8090")
    expect ended.exit_code == 4 and ended.stderr.contains("the journal is damaged")
  })
}

// ## Shutting down

test "a shutdown doesn't wait for an idle client" {
  with_server(() => {
    sign_in("client", "handler")
    since = checkpoint()
    send_sigterm()
    expect since.exit_codes() == [0]
    expect checkpoint().at - since.at < 1000
  })
}

test "a shutdown answers the requests that are in line" {
  with_server(() => {
    load_cat()
    sign_in_handlers(3)
    set_disk_fault(:slow(500ms))
    (replies, _) = tasks.all(
      () => tasks.map_index(3, i => send("handler-{i}", "POST cat loss-{i} 200")),
      () => {
        wait(100ms)
        send_sigterm()
      },
    )
    expect replies.all(reply => reply.starts_with("OK "))
  })
}

test "a request that a shutdown cuts off is told the truth" {
  with_server(() => {
    load_cat()
    sign_in_handlers(4)
    set_disk_fault(:slow(1500ms))
    (replies, _) = tasks.all(
      () => tasks.map_index(4, i => send("handler-{i}", "POST cat loss-{i} 200")),
      () => {
        wait(100ms)
        send_sigterm()
      },
    )
    set_disk_fault(:ok)
    start([])

    // The disk is too slow for them all, so one is being saved and one is still in line.
    expect replies.has("ERR outcome_unknown") and replies.has("ERR not_saved")
    for i, reply in replies {
      retry = ask("POST cat loss-{i} 200")
      match reply {
        "ERR not_saved" => expect retry.starts_with("OK ")
        "ERR outcome_unknown" => expect retry.starts_with("OK ") or retry.starts_with("ALREADY ")
        else => expect reply.starts_with("OK ") and retry.starts_with("ALREADY ")
      }
    }

    expect ask("SHOW cat").contains(" capacity=2600 ")
  })
}
