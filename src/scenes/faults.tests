// Crashes, power losses, a full disk and failed syncs, while a change is being saved.
import tasks
import server/scenarios { power_loss, set_disk_fault, start }
import ../main { ask, load_cat, role_for, send, sign_in, sign_in_handlers, untouched, with_server }
import ../model { Model, Step }

with scenarios

test "a loss that can't be saved uses no cover, and the desk still answers" {
  with_server(() => {
    load_cat()
    set_disk_fault(:full)
    expect ask("POST cat storm 800") == "ERR not_saved"
    expect ask("SHOW cat") == "OK {untouched}"

    set_disk_fault(:ok)
    expect ask("POST cat storm 800").starts_with("OK ")
  })
}

test "a layer that can't be saved doesn't take its name" {
  with_server(() => {
    set_disk_fault(:full)
    expect ask("LOAD cat 0 1 0 0%") == "ERR not_saved"
    expect ask("SHOW cat") == "ERR no_such_layer"

    set_disk_fault(:ok)
    load_cat()
  })
}

test "a change whose sync fails isn't confirmed or shown, and a retry makes it last" {
  with_server(() => {
    load_cat()
    _ = ask("POST cat storm 800")
    (request, look) = each(
      ("LOAD new 0 1 0 0%", "SHOW new"),
      ("POST cat flood 600", "SHOW cat"),
      ("REVERSE cat storm", "SHOW cat"),
    )
    before = ask(look)
    set_disk_fault(:error)
    expect ask(request) == "ERR outcome_unknown"
    expect ask(look) == before

    set_disk_fault(:ok)
    expect ask(request).starts_with("OK ")
    after = ask(look)
    expect after != before

    power_loss()
    start([])
    expect ask(look) == after
  })
}

// Sends `step` during a fault: a crash, a power loss, a full disk or a failed sync, at each write
// and sync in turn. Whatever its reply said has to be true, and a retry has to complete it once.
fn expect_to_survive_faults(setup: [Step], step: Step) {
  with_server(() => {
    var expected = Model {}
    for earlier in setup { expect ask(earlier.line()) == expected.apply(earlier) }

    first_reply = expected.apply(step)
    repeat_reply = expected.apply(step)
    sign_in("during", role_for(step.line()))
    reply = simulate(() => send("during", step.line()))
    retry = ask(step.line())
    match reply {
      "ERR not_saved" => expect retry == first_reply
      "ERR outcome_unknown" | "" => expect retry == first_reply or retry == repeat_reply
      else => expect reply == first_reply and retry == repeat_reply
    }

    power_loss()
    start([])
    for question in [Step.show(:cat), Step.show_event(:cat, :ana), Step.list_events(:cat, none)] {
      expect ask(question.line()) == expected.apply(question)
    }
  })
}

const small_layer = model.Terms { retention: 1, limit: 8, reinstatements: 1, percent: 50 }

test "whatever fails, a confirmed layer is kept, and a retried one is loaded once" {
  expect_to_survive_faults([], :load(:cat, small_layer))
}

test "whatever fails, a confirmed loss is kept, and a retried one is paid once" {
  expect_to_survive_faults([:load(:cat, small_layer)], :post(:cat, :storm, 13, none))
}

test "whatever fails, a confirmed reversal is kept, and a retried one takes back one entry" {
  expect_to_survive_faults(
    [:load(:cat, small_layer), :post(:cat, :storm, 7, none), :post(:cat, :flood, 7, none)],
    :undo(:cat, :flood),
  )
}

const capped_layer = model.Terms { ..small_layer, cap: 10 }

test "whatever fails, a payment is added to its event once" {
  expect_to_survive_faults(
    [:load(:cat, capped_layer), :post(:cat, :storm, 7, :ana)],
    :post(:cat, :flood, 7, :ana),
  )
}

test "whatever fails, an event ends with the reversal of its only payment" {
  expect_to_survive_faults(
    [:load(:cat, capped_layer), :post(:cat, :storm, 13, :ana)],
    :undo(:cat, :storm),
  )
}

const retained_then_paid: List<Step> = [
  :load(:cat, capped_layer),
  :post(:cat, :storm, 1, :ana),
  :post(:cat, :flood, 7, none),
]

test "whatever fails, an older entry is reversed once, and leaves its event" {
  expect_to_survive_faults(retained_then_paid, :undo(:cat, :storm))
}

test "whatever fails, a reversed entry doesn't become the latest" {
  expect_to_survive_faults(retained_then_paid + [Step.undo(:cat, :storm)], :undo(:cat, :flood))
}

test "whatever fails, losses that are posted at once and then retried are each paid once" {
  with_server(() => {
    load_cat()
    sign_in_handlers(3)

    // The first two handlers post the same loss.
    requests: List<Text> = ["POST cat storm 800", "POST cat storm 800", "POST cat flood 600"]
    replies = simulate(() => tasks.map_index(3, i => send("handler-{i}", requests[i])))
    expect replies[..2].count(reply => reply.starts_with("OK ")) <= 1

    for i, reply in replies {
      retry = ask(requests[i])
      if reply.starts_with("OK ") or reply.starts_with("ALREADY ") {
        expect retry.starts_with("ALREADY ") and split_in(retry) == split_in(reply)
      }
    }

    power_loss()
    start([])
    expect ask("SHOW cat").contains(" capacity=1800 total_premium=20 ")
  })
}

// The seven fields that follow a reply's first word.
fn split_in(reply: Str) -> Text { reply.words().list()[1..8].join(" ") }
