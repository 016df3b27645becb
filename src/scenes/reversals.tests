// Reversing an entry that was made in error.
import server/scenarios { kill, start }
import ../main { ask, ask_as_broker, given, load_cat, untouched, with_new_or_old_data, with_server }

with scenarios

// ## The latest entry

test "entries are reversed from the latest back, and each restores what was there before it" {
  with_server(() => {
    load_cat()
    _ = ask("POST cat storm 800")
    before_flood = ask("SHOW cat")
    _ = ask("POST cat flood 600")

    expect ask("REVERSE cat storm") == "ERR not_latest"
    expect ask("REVERSE cat quake") == "ERR no_such_entry"
    expect ask("REVERSE cat flood")
      == "OK retained=100 paid=500 uncovered=0"
        + " within_limit=300 past_limit=200 reinstated=200 premium=20"
        + " limit_left=300 reinstatements_left=2 capacity=2300 total_premium=0 latest=storm"
    expect ask("SHOW cat") == before_flood

    expect ask("REVERSE cat storm").starts_with("OK ")
    expect ask("SHOW cat") == "OK {untouched}"
  })
}

test "a reversal that's sent again takes back nothing more, and its loss can't be posted again" {
  with_server(() => {
    load_cat()
    _ = ask("POST cat storm 800")
    _ = ask("POST cat flood 600")
    first = ask("REVERSE cat flood")

    expect ask("REVERSE cat flood") == first.replace("OK", "ALREADY")
    expect ask("POST cat flood 600") == "ERR reversed"
    expect ask("SHOW cat").contains(" capacity=2300 ")
  })
}

// ## An older entry

const b_reversed =
  "retained=300 paid=0 uncovered=0 within_limit=0 past_limit=0 reinstated=0 premium=0"
    + " limit_left=800 reinstatements_left=0 capacity=800 total_premium=20 latest=c"

test "an older entry that paid nothing can be reversed" {
  with_new_or_old_data(() => {
    _ = ask("LOAD fire 500 1000 1 10%")
    for posting in ["a 900", "b 300", "c 1300"] { _ = ask("POST fire {posting}") }
    expect ask_as_broker("REVERSE fire b") == "ERR not_allowed"
    expect ask("REVERSE fire b") == "OK {b_reversed}"
    expect ask("REVERSE fire a") == "ERR not_latest"
  })
}

test "an older entry stays reversed after a kill" {
  with_new_or_old_data(() => {
    given(["LOAD fire 500 1000 1 10%", "POST fire a 900", "POST fire b 300", "POST fire c 1300"])
    given(["REVERSE fire b"])

    kill()
    start([])
    expect ask("REVERSE fire b") == "ALREADY {b_reversed}"
    expect ask("POST fire b 300") == "ERR reversed"
    expect ask("REVERSE fire c")
      == "OK retained=500 paid=800 uncovered=0"
        + " within_limit=600 past_limit=200 reinstated=200 premium=20"
        + " limit_left=600 reinstatements_left=1 capacity=1600 total_premium=0 latest=a"
  })
}

test "an older entry leaves its event's totals, and the next payment bears its retention" {
  with_new_or_old_data(() => {
    given(["LOAD fire 500 1000 1 10%", "POST fire a 900"])

    for posting in ["d 200 event=mill", "e 100 event=mill", "f 700 event=dock"] {
      _ = ask("POST fire {posting}")
    }

    expect ask("REVERSE fire d")
      == "OK retained=200 paid=0 uncovered=0 within_limit=0 past_limit=0 reinstated=0 premium=0"
        + " event=mill event_loss=100 event_paid=0"
        + " limit_left=400 reinstatements_left=1 capacity=1400 total_premium=0 latest=f"
    expect ask_as_broker("SHOW fire event=mill")
      == "OK payments=1 loss=100 retained=100 paid=0 uncovered=0 premium=0"
        + " retention_left=400 can_pay=1400"
    expect ask("POST fire g 450 event=mill").starts_with("OK retained=400 paid=50 ")
  })
}

test "an event goes when its only payment is reversed from under later entries" {
  with_new_or_old_data(() => {
    given(["LOAD fire 500 1000 1 10%", "POST fire a 900"])
    given(["POST fire d 200 event=mill", "POST fire e 100 event=mill"])
    given(["POST fire f 700 event=dock", "REVERSE fire d", "POST fire g 450 event=mill"])

    for posting in ["h 50 event=dokc", "i 500", "j 501"] { _ = ask("POST fire {posting}") }
    for reference in ["h", "i"] {
      reply = ask("REVERSE fire {reference}")
      expect reply.starts_with("OK ") and reply.ends_with(" capacity=1349 total_premium=0 latest=j")
    }

    expect ask_as_broker("EVENTS fire") == "OK dock mill"
    expect ask_as_broker("SHOW fire event=dokc") == "ERR no_such_event"
    expect ask("REVERSE fire j")
      == "OK retained=500 paid=1 uncovered=0 within_limit=1 past_limit=0 reinstated=0 premium=0"
        + " limit_left=350 reinstatements_left=1 capacity=1350 total_premium=0 latest=g"
  })
}

test "an older entry that a used-up layer left uncovered can be reversed" {
  with_new_or_old_data(() => {
    given(["LOAD wind 500 1000 2 10% cap=1000"])
    for reference in ["p1", "p2", "p3"] { given(["POST wind {reference} 400 event=ana"]) }
    given(["POST wind q1 4000", "POST wind q2 4000", "POST wind p6 2000 event=Bea"])

    for posting in ["p7 250 event=ana", "q3 800"] { _ = ask("POST wind {posting}") }
    expect ask("REVERSE wind p7")
      == "OK retained=0 paid=0 uncovered=250 within_limit=0 past_limit=0 reinstated=0 premium=0"
        + " over_cap=0 event=ana event_loss=1200 event_paid=700"
        + " limit_left=0 reinstatements_left=0 capacity=0 total_premium=200 cap=1000 latest=q3"
    expect ask("REVERSE wind p6") == "ERR not_latest"
  })
}

test "an entry stays while its event has gone past the retention that it helped to bear" {
  with_server(() => {
    _ = ask("LOAD wind 500 1000 0 0%")

    // The second payment recovers 300, or is uncovered for 300 if the layer is used up.
    if each(false, true) { _ = ask("POST wind quake 1500") }
    _ = ask("POST wind p1 400 event=ana")
    _ = ask("POST wind p2 400 event=ana")
    _ = ask("POST wind other 1")
    before = (ask("SHOW wind"), ask("SHOW wind event=ana"))
    expect ask("REVERSE wind p1") == "ERR not_latest"
    expect (ask("SHOW wind"), ask("SHOW wind event=ana")) == before

    for reference in ["other", "p2"] { expect ask("REVERSE wind {reference}").starts_with("OK ") }
    _ = ask("POST wind another 1")
    expect ask("REVERSE wind p1").starts_with("OK retained=400 ")
  })
}

test "an event that has only just reached its retention can lose any payment" {
  with_server(() => {
    _ = ask("LOAD wind 500 1000 0 0%")
    _ = ask("POST wind p1 400 event=ana")
    _ = ask("POST wind p2 100 event=ana")
    expect ask("REVERSE wind p1").contains(" event=ana event_loss=100 event_paid=0 ")
    expect ask("POST wind p3 401 event=ana").starts_with("OK retained=400 paid=1 ")
    expect ask("REVERSE wind p2") == "ERR not_latest"
  })
}

test "an older payment that was over the cap can be reversed, and the event recovers no more" {
  with_server(() => {
    _ = ask("LOAD wind 500 1000 2 10% cap=1000")
    _ = ask("POST wind p1 1500 event=ana")
    _ = ask("POST wind p2 300 event=ana")
    _ = ask("POST wind p3 200 event=ana")
    expect ask("REVERSE wind p2").contains(" over_cap=300 event=ana event_loss=1700 ")
    expect ask("POST wind p4 100 event=ana").starts_with("OK retained=0 paid=0 uncovered=100 ")
  })
}

test "a later split keeps its over_cap when an uncovered payment before it is reversed" {
  with_server(() => {
    _ = ask("LOAD wind 0 100 0 0% cap=1000")
    _ = ask("POST wind p1 100 event=ana")
    _ = ask("POST wind p2 900 event=ana")
    expect ask("POST wind p3 50 event=ana").contains(" over_cap=50 event=ana event_loss=1050 ")
    expect ask("REVERSE wind p2").starts_with("OK retained=0 paid=0 uncovered=900 ")
    expect ask("POST wind p3 50 event=ana").contains(" over_cap=50 event=ana event_loss=150 ")
  })
}

test "the latest passes over every reversed entry, in whichever order they were reversed" {
  with_server(() => {
    load_cat()
    if each(false, true) { _ = ask("POST cat storm 800") }
    before = ask("SHOW cat")
    for reference in ["a", "b", "c"] { _ = ask("POST cat {reference} 30 event=ana") }
    _ = ask("POST cat flood 600")
    for reference in each("a b c", "c b a", "a c b").words() {
      expect ask("REVERSE cat {reference}").ends_with(" latest=flood")
    }

    expect ask("REVERSE cat flood").starts_with("OK ")
    expect ask("SHOW cat") == before
    expect ask("EVENTS cat") == "OK"
  })
}
