// Several handlers at once.
import concurrency_check
import sim
import tasks
import server/scenarios { set_disk_fault, wait }
import ../main { ask, load_cat, send, sign_in_handlers, with_server }
import ../model { Model, Step }

with scenarios

test "handlers who post at once can't recover more than the layer has" {
  with_server(() => {
    load_cat()
    sign_in_handlers(3)
    replies = simulate(only: [], () => {
      tasks.map_index(3, i => send("handler-{i}", "POST cat loss-{i} 1300"))
    })

    expect replies.count(reply => reply.contains(" paid=1200 uncovered=0 ")) == 2
    expect replies.count(reply => reply.contains(" paid=600 uncovered=600 ")) == 1
    expect ask("SHOW cat").contains(" capacity=0 total_premium=200 ")
  })
}

test "handlers who pay on one event at once share its retention and its cap" {
  with_server(() => {
    _ = ask("LOAD wind 500 1000 2 10% cap=1000")
    sign_in_handlers(3)
    replies = simulate(only: [], () => {
      tasks.map_index(3, i => send("handler-{i}", "POST wind p{i} 600 event=ana"))
    })

    for split in ["retained=500 paid=100", "retained=0 paid=600", "retained=0 paid=300"] {
      expect replies.count(reply => reply.starts_with("OK {split} ")) == 1
    }

    expect ask("SHOW wind event=ana")
      == "OK payments=3 loss=1800 retained=500 paid=1000 uncovered=300 premium=0"
        + " retention_left=0 can_pay=0"
  })
}

test "of handlers who start one event at once in different letter cases, just one is paid" {
  with_server(() => {
    _ = ask("LOAD wind 500 1000 2 10% cap=1000")
    sign_in_handlers(3)
    names: List<Text> = ["ana", "Ana", "ANA"]
    replies = simulate(only: [], () => {
      tasks.map_index(3, i => send("handler-{i}", "POST wind p{i} 1500 event={names[i]}"))
    })

    expect replies.count(reply => reply == "ERR similar_event") == 2
    expect ask("SHOW wind").contains(" capacity=2000 ")
  })
}

test "a reversal that races a payment on its event never spares the event its retention" {
  with_server(() => {
    _ = ask("LOAD wind 500 1000 2 10%")
    _ = ask("POST wind p1 400 event=ana")
    _ = ask("POST wind other 900")
    sign_in_handlers(2)
    requests: List<Text> = ["REVERSE wind p1", "POST wind p2 400 event=ana"]
    replies = simulate(only: [], () => tasks.map_index(2, i => send("handler-{i}", requests[i])))

    totals = ask("SHOW wind event=ana")
    if replies[0].starts_with("OK ") {
      expect totals.starts_with("OK payments=1 loss=400 retained=400 paid=0 ")
    } else {
      expect replies[0] == "ERR not_latest"
      expect totals.starts_with("OK payments=2 loss=800 retained=500 paid=300 ")
    }
  })
}

test "requests that queue behind a slow disk are carried out in order of arrival" {
  with_server(() => {
    load_cat()
    sign_in_handlers(4)
    set_disk_fault(:slow(1s))
    replies = tasks.map_index(4, i => {
      wait(10ms * i)
      send("handler-{i}", "POST cat loss-{i} 200")
    })

    for i, reply in replies { expect reply.contains(" capacity={2900 - 100 * i} ") }
  })
}

// There are only three references, so that the steps conflict.
fn random_step() -> Step {
  reference = model.Claim.all[Sim.below(3)]
  match Sim.below(8) {
    0 => :show(:cat)
    1 => :show_event(:cat, model.EventName.all[Sim.below(3)])
    2 => :list_events(:cat, none)
    3 | 4 => :undo(:cat, reference)
    else => :post(:cat, reference, 7 + Sim.below(2), model.EventName.all.get(Sim.below(4)))
  }
}

test "concurrent requests get the replies of some sequential order" (terms: model.Terms) {
  with_server(() => {
    var start_model = Model {}
    load = Step.load(:cat, terms)
    expect ask(load.line()) == start_model.apply(load)

    sign_in_handlers(3)
    pace = concurrency_check.Timing { gaps: [0s, 1ms, 150ms] }
    calls = concurrency_check.merge(tasks.map_index(3, i => List.filled_by(4, _ => {
      concurrency_check.call(random_step(), pace, step => send("handler-{i}", step.line()))
    })))

    expect calls.all(call => call.result is not none)
    violation = concurrency_check.find_violation(start_model, calls, (expected, call) => {
      call.result == expected.apply(call.request)
    })

    expect violation is none
  })
}
