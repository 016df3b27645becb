// These tests run the real main on a simulated network, disk and clock.
import concurrency_check
import runtime
import sim
import tasks
import server/scenarios {
  checkpoint, close, kill, power_loss, read_file_bytes, run_command, send_sigterm, set_disk_fault,
  start, wait, write_bytes, write_file,
}
import ./model { Model, Step }

with scenarios

const required_settings: List<Str> = [
  "--listen",
  "127.0.0.1:8090",
  "UNDERWRITERS=uma:secret-of-the-underwriter",
  "HANDLERS=hal:secret-of-the-handler",
]

pub fn with_server(scenario: fn()) {
  settings = required_settings + ["BROKERS=bea:secret-of-the-broker"]
  scenarios.run(main, settings: settings, other_programs: run_earlier_version, scenario)
}

pub fn with_server_without_brokers(scenario: fn()) {
  scenarios.run(main, settings: required_settings, scenario)
}

fn run_earlier_version(_name: Str) -> u8 {
  desk.reverse_as_earlier_version("data") catch _ { return 1 }
  0
}

// Kills the desk, and replaces its journal.
pub fn replace_journal(journal: [(Str, [u8])]) {
  kill()
  for (name, bytes) in journal { write_file("data/{name}", bytes) }
}

pub fn start_on(journal: [(Str, [u8])]) {
  replace_journal(journal)
  start([])
}

// The journal that the program from before events and caps wrote for `LOAD cat 100 1000 2 10%`,
// `POST cat storm 800` and `POST cat flood 600`, without the zeros at its end.
pub const old_journal = embed "../test/old-desk/"

// Runs a scene on an empty desk, and again on `old_journal`, to show that old data takes today's
// requests. So the scene has to leave the layer `cat` alone.
pub fn with_new_or_old_data(scenario: fn()) {
  with_server(() => {
    if each(false, true) { start_on(old_journal) }
    scenario()
  })
}

// Sends a request on the named connection, which stays open. Returns the reply, which is empty if
// there wasn't one.
pub fn send(connection: Str, request: Str) -> Text {
  write_bytes(connection, "{request}\n", 10s).bytes().utf8_lossy().trim_end()
}

pub fn sign_in(connection: Str, role: Str) {
  expect send(connection, "LOGIN {role} secret-of-the-{role}") == "OK"
}

pub fn sign_in_handlers(count: Size) {
  for i in 0..count { sign_in("handler-{i}", "handler") }
}

pub fn role_for(request: Str) -> Str {
  if request.starts_with("LOAD") { "underwriter" } else { "handler" }
}

// Sends one request on a connection of its own.
fn ask_as(role: Str, request: Str) -> Text {
  sign_in("once", role)
  reply = send("once", request)
  close("once")
  reply
}

pub fn ask(request: Str) -> Text { ask_as(role_for(request), request) }

pub fn ask_as_broker(request: Str) -> Text { ask_as("broker", request) }

// Sets the scene with requests that have to succeed.
pub fn given(requests: [Str]) {
  for request in requests { expect ask(request).starts_with("OK ") }
}

// The cover of "LOAD cat 100 1000 2 10%", before any loss.
pub const untouched = "limit_left=1000 reinstatements_left=2 capacity=3000 total_premium=0"

pub fn load_cat() { expect ask("LOAD cat 100 1000 2 10%") == "OK {untouched}" }

test "a shutdown doesn't wait for an idle client" {
  with_server(() => {
    sign_in("client", "handler")
    since = checkpoint()
    send_sigterm()
    expect since.exit_codes() == [0]
    expect checkpoint().at - since.at < 1000
  })
}

// ## Too little memory

// A simulated desk has no real limit. test/restart.sh finds where a built one's is.
test "a desk that's short of memory exits with 2 before it listens, and loses nothing" {
  with_server(() => {
    load_cat()
    confirmed = ask("POST cat storm 800")
    if each(false, true) { kill() } else { send_sigterm() }

    runtime.simulate_memory_shortage(true)
    ended = run_command("--listen 127.0.0.1:8090")
    expect ended.exit_code == 2 and ended.stdout.is_empty()
    expect ended.stderr.contains("needs more memory")

    runtime.simulate_memory_shortage(false)
    start([])
    expect ask("POST cat storm 800") == confirmed.replace("OK", "ALREADY")
  })
}

test "whatever fails while a desk that's short of memory compacts its journal, it loses nothing" {
  with_server(() => {
    load_cat()
    confirmed = ask("POST cat storm 800")
    kill()

    runtime.simulate_memory_shortage(true)
    ended = simulate(() => run_command("--listen 127.0.0.1:8090"))
    expect ended.stdout.is_empty()

    runtime.simulate_memory_shortage(false)
    start([])
    expect ask("POST cat storm 800") == confirmed.replace("OK", "ALREADY")
  })
}

// ## Several handlers at once

test "handlers who post at once can't recover more than the layer has" {
  with_server(() => {
    load_cat()
    sign_in_handlers(3)
    replies = simulate(only: [], () => {
      tasks.map_index(3, i => send("handler-{i}", "POST cat loss-{i} 1300"))
    })

    expect replies.count(reply => reply.contains(" paid=1200 uncovered=0 ")) == 2
    expect replies.count(reply => reply.contains(" paid=600 uncovered=600 ")) == 1
    expect ask("SHOW cat").contains(" capacity=0 total_premium=200 ")
  })
}

test "handlers who pay on one event at once share its retention and its cap" {
  with_server(() => {
    _ = ask("LOAD wind 500 1000 2 10% cap=1000")
    sign_in_handlers(3)
    replies = simulate(only: [], () => {
      tasks.map_index(3, i => send("handler-{i}", "POST wind p{i} 600 event=ana"))
    })

    for split in ["retained=500 paid=100", "retained=0 paid=600", "retained=0 paid=300"] {
      expect replies.count(reply => reply.starts_with("OK {split} ")) == 1
    }

    expect ask("SHOW wind event=ana")
      == "OK payments=3 loss=1800 retained=500 paid=1000 uncovered=300 premium=0"
        + " retention_left=0 can_pay=0"
  })
}

test "of handlers who start one event at once in different letter cases, just one is paid" {
  with_server(() => {
    _ = ask("LOAD wind 500 1000 2 10% cap=1000")
    sign_in_handlers(3)
    names: List<Text> = ["ana", "Ana", "ANA"]
    replies = simulate(only: [], () => {
      tasks.map_index(3, i => send("handler-{i}", "POST wind p{i} 1500 event={names[i]}"))
    })

    expect replies.count(reply => reply == "ERR similar_event") == 2
    expect ask("SHOW wind").contains(" capacity=2000 ")
  })
}

test "a reversal that races a payment on its event never spares the event its retention" {
  with_server(() => {
    _ = ask("LOAD wind 500 1000 2 10%")
    _ = ask("POST wind p1 400 event=ana")
    _ = ask("POST wind other 900")
    sign_in_handlers(2)
    requests: List<Text> = ["REVERSE wind p1", "POST wind p2 400 event=ana"]
    replies = simulate(only: [], () => tasks.map_index(2, i => send("handler-{i}", requests[i])))

    totals = ask("SHOW wind event=ana")
    if replies[0].starts_with("OK ") {
      expect totals.starts_with("OK payments=1 loss=400 retained=400 paid=0 ")
    } else {
      expect replies[0] == "ERR not_latest"
      expect totals.starts_with("OK payments=2 loss=800 retained=500 paid=300 ")
    }
  })
}

test "requests that queue behind a slow disk are carried out in order of arrival" {
  with_server(() => {
    load_cat()
    sign_in_handlers(4)
    set_disk_fault(:slow(1s))
    replies = tasks.map_index(4, i => {
      wait(10ms * i)
      send("handler-{i}", "POST cat loss-{i} 200")
    })

    for i, reply in replies { expect reply.contains(" capacity={2900 - 100 * i} ") }
  })
}

// There are only three references, so that the steps conflict.
fn random_step() -> Step {
  reference = model.Claim.all[Sim.below(3)]
  match Sim.below(8) {
    0 => :show(:cat)
    1 => :show_event(:cat, model.EventName.all[Sim.below(3)])
    2 => :list_events(:cat, none)
    3 | 4 => :undo(:cat, reference)
    else => :post(:cat, reference, 7 + Sim.below(2), model.EventName.all.get(Sim.below(4)))
  }
}

test "concurrent requests get the replies of some sequential order" (terms: model.Terms) {
  with_server(() => {
    var start_model = Model {}
    load = Step.load(:cat, terms)
    expect ask(load.line()) == start_model.apply(load)

    sign_in_handlers(3)
    pace = concurrency_check.Timing { gaps: [0s, 1ms, 150ms] }
    calls = concurrency_check.merge(tasks.map_index(3, i => List.filled_by(4, _ => {
      concurrency_check.call(random_step(), pace, step => send("handler-{i}", step.line()))
    })))

    expect calls.all(call => call.result is not none)
    violation = concurrency_check.find_violation(start_model, calls, (expected, call) => {
      call.result == expected.apply(call.request)
    })

    expect violation is none
  })
}

// ## Faults

test "a loss that can't be saved uses no cover, and the desk still answers" {
  with_server(() => {
    load_cat()
    set_disk_fault(:full)
    expect ask("POST cat storm 800") == "ERR not_saved"
    expect ask("SHOW cat") == "OK {untouched}"

    set_disk_fault(:ok)
    expect ask("POST cat storm 800").starts_with("OK ")
  })
}

test "a layer that can't be saved doesn't take its name" {
  with_server(() => {
    set_disk_fault(:full)
    expect ask("LOAD cat 0 1 0 0%") == "ERR not_saved"
    expect ask("SHOW cat") == "ERR no_such_layer"

    set_disk_fault(:ok)
    load_cat()
  })
}

test "a change whose sync fails isn't confirmed or shown, and a retry makes it last" {
  with_server(() => {
    load_cat()
    _ = ask("POST cat storm 800")
    (request, look) = each(
      ("LOAD new 0 1 0 0%", "SHOW new"),
      ("POST cat flood 600", "SHOW cat"),
      ("REVERSE cat storm", "SHOW cat"),
    )
    before = ask(look)
    set_disk_fault(:error)
    expect ask(request) == "ERR outcome_unknown"
    expect ask(look) == before

    set_disk_fault(:ok)
    expect ask(request).starts_with("OK ")
    after = ask(look)
    expect after != before

    power_loss()
    start([])
    expect ask(look) == after
  })
}

type Damage =
  | one_byte
  | one_byte_with_no_mark  // Nothing follows the record, as if the kill came before its mark.
  | to_the_end

// Kills the desk, and overwrites its journal, starting in the first record of `reference`.
fn damage_journal(reference: Str, damage: Damage) {
  kill()
  for path in ["data/state.0", "data/state.1"] {
    var journal = read_file_bytes(path) else panic("the journal has two files")
    at = journal.find_bytes(reference) else continue
    end = match damage {
      :one_byte | :one_byte_with_no_mark => at + 1
      :to_the_end => journal.trim_chars("\u{0}").size
    }

    for i in at..end { journal[i] = '#' }
    if damage is :one_byte_with_no_mark {
      record_end = at + journal[at..].find_or_end('\n') + 1
      for i in record_end..journal.size { journal[i] = 0 }
    }

    return write_file(path, journal)
  }

  panic("the loss wasn't in the journal")
}

test "a damaged end of the journal is set aside and logged, and requests sent again restore it" {
  with_server(() => {
    load_cat()
    _ = ask("POST cat storm 800")
    _ = ask("POST cat flood 600")
    damage_journal("flood", each(Damage.one_byte_with_no_mark, Damage.to_the_end))

    since = checkpoint()
    start([])
    expect since.was_logged("weren't complete lines, so they're being removed")
    expect since.was_logged("They were saved in state.torn")
    expect (read_file_bytes("data/state.torn") else []).contains("#")
    expect ask("SHOW cat")
      == "OK limit_left=300 reinstatements_left=2 capacity=2300 total_premium=0 latest=storm"

    expect ask("LOAD cat 100 1000 2 10%").starts_with("ALREADY ")
    expect ask("POST cat storm 800").starts_with("ALREADY ")
    expect ask("POST cat flood 600")
      == "OK retained=100 paid=500 uncovered=0"
        + " within_limit=300 past_limit=200 reinstated=200 premium=20"
        + " limit_left=800 reinstatements_left=1 capacity=1800 total_premium=20 latest=flood"
  })
}

test "a loss that was reversed stays reversed when the requests are sent again after damage" {
  with_server(() => {
    load_cat()
    _ = ask("POST cat storm 800")
    _ = ask("REVERSE cat storm")
    confirmed = ask("POST cat flood 600")
    damage_journal("flood", :to_the_end)

    start([])
    expect ask("POST cat storm 800") == "ERR reversed"
    expect ask("REVERSE cat storm").starts_with("ALREADY ")
    expect ask("POST cat flood 600") == confirmed
  })
}

// After a pause, the store follows a synced record with a mark, so that record isn't the end
// either.
test "damage before a later record or mark stops the start" {
  with_server(() => {
    load_cat()
    _ = ask("POST cat storm 800")
    _ = ask("POST cat flood 600")
    _ = ask("POST cat quake 200")
    damage_journal(each("storm", "flood", "quake"), :one_byte)

    ended = run_command("--listen 127.0.0.1:8090")
    expect ended.exit_code == 4 and ended.stderr.contains("the journal is damaged")
  })
}

test "a request that a shutdown cuts off is told the truth" {
  with_server(() => {
    load_cat()
    sign_in_handlers(4)
    set_disk_fault(:slow(1500ms))
    (replies, _) = tasks.all(
      () => tasks.map_index(4, i => send("handler-{i}", "POST cat loss-{i} 200")),
      () => {
        wait(100ms)
        send_sigterm()
      },
    )
    set_disk_fault(:ok)
    start([])

    // The disk is too slow for them all, so one is being saved and one is still in line.
    expect replies.has("ERR outcome_unknown") and replies.has("ERR not_saved")
    for i, reply in replies {
      retry = ask("POST cat loss-{i} 200")
      match reply {
        "ERR not_saved" => expect retry.starts_with("OK ")
        "ERR outcome_unknown" => expect retry.starts_with("OK ") or retry.starts_with("ALREADY ")
        else => expect reply.starts_with("OK ") and retry.starts_with("ALREADY ")
      }
    }

    expect ask("SHOW cat").contains(" capacity=2600 ")
  })
}

test "a shutdown answers the requests that are in line" {
  with_server(() => {
    load_cat()
    sign_in_handlers(3)
    set_disk_fault(:slow(500ms))
    (replies, _) = tasks.all(
      () => tasks.map_index(3, i => send("handler-{i}", "POST cat loss-{i} 200")),
      () => {
        wait(100ms)
        send_sigterm()
      },
    )
    expect replies.all(reply => reply.starts_with("OK "))
  })
}

// Sends `step` during a fault: a crash, a power loss, a full disk or a failed sync, at each write
// and sync in turn. Whatever its reply said has to be true, and a retry has to complete it once.
fn expect_to_survive_faults(setup: [Step], step: Step) {
  with_server(() => {
    var expected = Model {}
    for earlier in setup { expect ask(earlier.line()) == expected.apply(earlier) }

    first_reply = expected.apply(step)
    repeat_reply = expected.apply(step)
    sign_in("during", role_for(step.line()))
    reply = simulate(() => send("during", step.line()))
    retry = ask(step.line())
    match reply {
      "ERR not_saved" => expect retry == first_reply
      "ERR outcome_unknown" | "" => expect retry == first_reply or retry == repeat_reply
      else => expect reply == first_reply and retry == repeat_reply
    }

    power_loss()
    start([])
    for question in [Step.show(:cat), Step.show_event(:cat, :ana), Step.list_events(:cat, none)] {
      expect ask(question.line()) == expected.apply(question)
    }
  })
}

const small_layer = model.Terms { retention: 1, limit: 8, reinstatements: 1, percent: 50 }

test "whatever fails, a confirmed layer is kept, and a retried one is loaded once" {
  expect_to_survive_faults([], :load(:cat, small_layer))
}

test "whatever fails, a confirmed loss is kept, and a retried one is paid once" {
  expect_to_survive_faults([:load(:cat, small_layer)], :post(:cat, :storm, 13, none))
}

test "whatever fails, a confirmed reversal is kept, and a retried one takes back one entry" {
  expect_to_survive_faults(
    [:load(:cat, small_layer), :post(:cat, :storm, 7, none), :post(:cat, :flood, 7, none)],
    :undo(:cat, :flood),
  )
}

const capped_layer = model.Terms { ..small_layer, cap: 10 }

test "whatever fails, a payment is added to its event once" {
  expect_to_survive_faults(
    [:load(:cat, capped_layer), :post(:cat, :storm, 7, :ana)],
    :post(:cat, :flood, 7, :ana),
  )
}

test "whatever fails, an event ends with the reversal of its only payment" {
  expect_to_survive_faults(
    [:load(:cat, capped_layer), :post(:cat, :storm, 13, :ana)],
    :undo(:cat, :storm),
  )
}

const retained_then_paid: List<Step> = [
  :load(:cat, capped_layer),
  :post(:cat, :storm, 1, :ana),
  :post(:cat, :flood, 7, none),
]

test "whatever fails, an older entry is reversed once, and leaves its event" {
  expect_to_survive_faults(retained_then_paid, :undo(:cat, :storm))
}

test "whatever fails, a reversed entry doesn't become the latest" {
  expect_to_survive_faults(retained_then_paid + [Step.undo(:cat, :storm)], :undo(:cat, :flood))
}

test "whatever fails, losses that are posted at once and then retried are each paid once" {
  with_server(() => {
    load_cat()
    sign_in_handlers(3)

    // The first two handlers post the same loss.
    requests: List<Text> = ["POST cat storm 800", "POST cat storm 800", "POST cat flood 600"]
    replies = simulate(() => tasks.map_index(3, i => send("handler-{i}", requests[i])))
    expect replies[..2].count(reply => reply.starts_with("OK ")) <= 1

    for i, reply in replies {
      retry = ask(requests[i])
      if reply.starts_with("OK ") or reply.starts_with("ALREADY ") {
        expect retry.starts_with("ALREADY ") and split_in(retry) == split_in(reply)
      }
    }

    power_loss()
    start([])
    expect ask("SHOW cat").contains(" capacity=1800 total_premium=20 ")
  })
}

// The seven fields that follow a reply's first word.
fn split_in(reply: Str) -> Text { reply.words().list()[1..8].join(" ") }
