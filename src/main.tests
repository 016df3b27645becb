// These tests run the real main on a simulated network, disk and clock.
import concurrency_check
import sim
import tasks
import server/scenarios {
  checkpoint, power_loss, send_sigterm, set_disk_fault, start, wait, write_bytes,
}
import ./model { Model, Step }

with scenarios

fn with_server(scenario: fn()) {
  scenarios.run(main, settings: ["--listen", "127.0.0.1:8090"], scenario)
}

// Sends a request on the named connection, which stays open. Returns the reply, which is empty if
// there wasn't one.
fn send(connection: Str, request: Str) -> Text {
  write_bytes(connection, "{request}\n", 10s).bytes().utf8_lossy().trim_end()
}

// The cover of "LOAD cat 100 1000 2 10%", before any loss.
const untouched = "limit_left=1000 reinstatements_left=2 capacity=3000 total_premium=0"

fn load_cat() {
  expect send("underwriter", "LOAD cat 100 1000 2 10%") == "OK {untouched}"
}

test "a layer is loaded once, and its terms survive a power failure" {
  with_server(() => {
    expect send("before", "LOAD cat 100 1000 2 10%") == "OK {untouched}"

    power_loss()
    start([])
    expect send("after", "LOAD cat 100 1000 2 10.0%") == "ALREADY {untouched}"
    expect send("after", "LOAD cat 100 1000 3 10%") == "ERR layer_exists"
  })
}

test "each reply lists the split, the premium and what's left" {
  with_server(() => {
    load_cat()
    expect send("ann", "POST cat storm 800")
      == "OK retained=100 paid=700 uncovered=0"
        + " within_limit=700 past_limit=0 reinstated=0 premium=0"
        + " limit_left=300 reinstatements_left=2 capacity=2300 total_premium=0 latest=storm"
    expect send("bob", "POST cat flood 600")
      == "OK retained=100 paid=500 uncovered=0"
        + " within_limit=300 past_limit=200 reinstated=200 premium=20"
        + " limit_left=800 reinstatements_left=1 capacity=1800 total_premium=20 latest=flood"
    expect send("ann", "SHOW cat")
      == "OK limit_left=800 reinstatements_left=1 capacity=1800 total_premium=20 latest=flood"
    expect send("ann", "POST cat quake 2500")
      == "OK retained=100 paid=1800 uncovered=600"
        + " within_limit=800 past_limit=1000 reinstated=1800 premium=180"
        + " limit_left=0 reinstatements_left=0 capacity=0 total_premium=200 latest=quake"
  })
}

test "a loss that's sent again is paid once, even after a power failure" {
  with_server(() => {
    load_cat()
    first = send("before", "POST cat storm 1300")

    power_loss()
    start([])
    expect send("after", "POST cat storm 1300") == first.replace("OK", "ALREADY")
    expect send("after", "POST cat storm 1301") == "ERR reference_used"
    expect send("after", "SHOW cat").contains(" capacity=1800 ")
  })
}

test "entries are reversed from the latest back, and each restores what was there before it" {
  with_server(() => {
    load_cat()
    _ = send("ann", "POST cat storm 800")
    before_flood = send("ann", "SHOW cat")
    _ = send("bob", "POST cat flood 600")

    expect send("ann", "REVERSE cat storm") == "ERR not_latest"
    expect send("ann", "REVERSE cat quake") == "ERR no_such_entry"
    expect send("bob", "REVERSE cat flood")
      == "OK retained=100 paid=500 uncovered=0"
        + " within_limit=300 past_limit=200 reinstated=200 premium=20"
        + " limit_left=300 reinstatements_left=2 capacity=2300 total_premium=0 latest=storm"
    expect send("ann", "SHOW cat") == before_flood

    expect send("ann", "REVERSE cat storm").starts_with("OK ")
    expect send("ann", "SHOW cat") == "OK {untouched}"
  })
}

test "a reversal that's sent again takes back nothing more, and its loss can't be posted again" {
  with_server(() => {
    load_cat()
    _ = send("ann", "POST cat storm 800")
    _ = send("ann", "POST cat flood 600")
    first = send("ann", "REVERSE cat flood")

    expect send("ann", "REVERSE cat flood") == first.replace("OK", "ALREADY")
    expect send("ann", "POST cat flood 600") == "ERR reversed"
    expect send("ann", "SHOW cat").contains(" capacity=2300 ")
  })
}

test "a layer that wasn't loaded has no cover" {
  with_server(() => {
    expect send("ann", "SHOW cat") == "ERR no_such_layer"
    expect send("ann", "POST cat storm 5") == "ERR no_such_layer"
    expect send("ann", "REVERSE cat storm") == "ERR no_such_layer"
  })
}

test "a line that isn't a command closes the connection, and the lines after it aren't run" {
  with_server(() => {
    reply = write_bytes("stranger", "HELLO\nLOAD cat 0 1 0 0%\n", 1s)
    expect reply.bytes() == "ERR unknown_command\n"
    expect reply.is_closed()
    expect send("client", "LOAD cat 0 1 0 0%").starts_with("OK ")
  })
}

test "a line that's too long closes the connection" {
  with_server(() => {
    reply = write_bytes("client", "LOAD {"a".repeat(1_024)}\n", 1s)
    expect reply.bytes() == "ERR line_too_long\n"
    expect reply.is_closed()
  })
}

test "a shutdown doesn't wait for an idle client" {
  with_server(() => {
    expect send("client", "LOAD cat 0 1 0 0%").starts_with("OK ")
    since = checkpoint()
    send_sigterm()
    expect since.exit_codes() == [0]
    expect checkpoint().at - since.at < 1000
  })
}

fn expect_model_replies(steps: [Step]) {
  with_server(() => {
    var expected = Model {}
    for step in steps { expect send("client", step.line()) == expected.apply(step) }
  })
}

test "every reply is the one that a plain model gives" (terms: model.Terms, steps: List<Step>) {
  expect_model_replies([Step.load(:cat, terms)] + steps)
}

// Generated steps seldom reverse several entries in a row.
test "a run of losses can be reversed to the start" (terms: model.Terms, losses: [model.Loss; 5]) {
  var steps: List<Step> = [:load(:cat, terms)]
  for i, loss in losses { steps.push(:post(:cat, model.Claim.all[i], loss)) }
  for reference in reverse model.Claim.all { steps.push(:undo(:cat, reference)) }

  expect_model_replies(steps)
}

// ## Several handlers at once

test "handlers who post at once can't recover more than the layer has" {
  with_server(() => {
    load_cat()
    replies = simulate(only: [], () => {
      tasks.map_index(3, i => send("handler-{i}", "POST cat loss-{i} 1300"))
    })

    expect replies.count(reply => reply.contains(" paid=1200 uncovered=0 ")) == 2
    expect replies.count(reply => reply.contains(" paid=600 uncovered=600 ")) == 1
    expect send("reader", "SHOW cat").contains(" capacity=0 total_premium=200 ")
  })
}

test "requests that queue behind a slow disk are carried out in order of arrival" {
  with_server(() => {
    load_cat()
    set_disk_fault(:slow(1s))
    replies = tasks.map_index(4, i => {
      wait(10ms * i)
      send("handler-{i}", "POST cat loss-{i} 200")
    })

    for i, reply in replies { expect reply.contains(" capacity={2900 - 100 * i} ") }
  })
}

// There are only three references, so that the steps conflict.
fn random_step() -> Step {
  reference = model.Claim.all[Sim.below(3)]
  match Sim.below(5) {
    0 => :show(:cat)
    1 | 2 => :undo(:cat, reference)
    else => :post(:cat, reference, 7 + Sim.below(2))
  }
}

test "concurrent requests get the replies of some sequential order" (terms: model.Terms) {
  with_server(() => {
    var start_model = Model {}
    load = Step.load(:cat, terms)
    expect send("underwriter", load.line()) == start_model.apply(load)

    pace = concurrency_check.Timing { gaps: [0s, 1ms, 150ms] }
    calls = concurrency_check.merge(tasks.map_index(3, i => List.filled_by(4, _ => {
      concurrency_check.call(random_step(), pace, step => send("handler-{i}", step.line()))
    })))

    expect calls.all(call => call.result is not none)
    violation = concurrency_check.find_violation(start_model, calls, (expected, call) => {
      call.result == expected.apply(call.request)
    })

    expect violation is none
  })
}

// ## Faults

test "a loss that can't be saved uses no cover, and the desk still answers" {
  with_server(() => {
    load_cat()
    set_disk_fault(:full)
    expect send("ann", "POST cat storm 800") == "ERR not_saved"
    expect send("ann", "SHOW cat") == "OK {untouched}"

    set_disk_fault(:ok)
    expect send("ann", "POST cat storm 800").starts_with("OK ")
  })
}

test "a shutdown answers the requests that are in line" {
  with_server(() => {
    load_cat()
    set_disk_fault(:slow(500ms))
    (replies, _) = tasks.all(
      () => tasks.map_index(3, i => send("handler-{i}", "POST cat loss-{i} 200")),
      () => {
        wait(100ms)
        send_sigterm()
      },
    )
    expect replies.all(reply => reply.starts_with("OK "))
  })
}

// Sends `step` during a fault: a crash, a power loss, a full disk or a failed sync, at each write
// and sync in turn. Whatever its reply said has to be true, and a retry has to complete it once.
fn expect_to_survive_faults(setup: [Step], step: Step) {
  with_server(() => {
    var expected = Model {}
    for earlier in setup {
      expect send("before", earlier.line()) == expected.apply(earlier)
    }

    first_reply = expected.apply(step)
    repeat_reply = expected.apply(step)
    reply = simulate(() => send("during", step.line()))
    retry = send("after", step.line())
    match reply {
      "ERR not_saved" => expect retry == first_reply
      "ERR outcome_unknown" | "" => expect retry == first_reply or retry == repeat_reply
      else => expect reply == first_reply and retry == repeat_reply
    }

    power_loss()
    start([])
    expect send("later", "SHOW cat") == expected.apply(:show(:cat))
  })
}

const small_layer = model.Terms { retention: 1, limit: 8, reinstatements: 1, percent: 50 }

test "whatever fails, a confirmed loss is kept, and a retried one is paid once" {
  expect_to_survive_faults([:load(:cat, small_layer)], :post(:cat, :storm, 13))
}

test "whatever fails, a confirmed reversal is kept, and a retried one takes back one entry" {
  expect_to_survive_faults(
    [:load(:cat, small_layer), :post(:cat, :storm, 7), :post(:cat, :flood, 7)],
    :undo(:cat, :flood),
  )
}
