// Payments that share an event's retention and cap, and looking events up.
import server/scenarios { kill, power_loss, start }
import ../main { ask, ask_as_broker, given, load_cat, untouched, with_new_or_old_data, with_server }

with scenarios

test "a cap is one of a layer's terms, and a LOAD is only a repeat if it matches" {
  with_server(() => {
    load_cat()
    expect ask("LOAD wind 100 1000 2 10% cap=1000") == "OK {untouched} cap=1000"

    power_loss()
    start([])
    expect ask("LOAD wind 100 1000 2 10% cap=1000") == "ALREADY {untouched} cap=1000"
    expect ask("LOAD wind 100 1000 2 10% cap=999") == "ERR layer_exists"
    expect ask("LOAD wind 100 1000 2 10%") == "ERR layer_exists"
    expect ask("LOAD cat 100 1000 2 10% cap=1000") == "ERR layer_exists"
    expect ask("POST wind quake 4000")
      == "OK retained=100 paid=1000 uncovered=2900"
        + " within_limit=1000 past_limit=0 reinstated=0 premium=0 over_cap=2900"
        + " limit_left=0 reinstatements_left=2 capacity=2000 total_premium=0 cap=1000 latest=quake"
  })
}

test "the example that README.md gives a handler is right" {
  with_server(() => {
    _ = ask("LOAD wind 500 1000 2 10% cap=1000")
    expect ask("POST wind p1 400 event=ana").contains(" retained=400 paid=0 ")
    expect ask("POST wind p2 400 event=ana").contains(" retained=100 paid=300 ")
    expect ask("SHOW wind event=ana").ends_with(" retention_left=0 can_pay=700")

    capped = ask("POST wind p3 900 event=ana")
    expect capped.contains(" paid=700 uncovered=200 ") and capped.contains(" over_cap=200 ")
    expect ask("EVENTS wind") == "OK ana"
  })
}

const three_payments_on_ana: [Str] = [
  "LOAD wind 500 1000 2 10% cap=1000",
  "POST wind p1 400 event=ana",
  "POST wind p2 400 event=ana",
  "POST wind p3 400 event=ana",
]

const ana_after_three_payments =
  "OK payments=3 loss=1200 retained=500 paid=700 uncovered=0 premium=0 retention_left=0 can_pay=300"

test "an event's instalments bear one retention" {
  with_new_or_old_data(() => {
    expect ask("LOAD wind 500 1000 2 10% cap=1000")
      == "OK limit_left=1000 reinstatements_left=2 capacity=3000 total_premium=0 cap=1000"
    expect ask("POST wind p1 400 event=ana").starts_with("OK retained=400 paid=0 uncovered=0 ")
    expect ask("POST wind p2 400 event=ana")
      == "OK retained=100 paid=300 uncovered=0"
        + " within_limit=300 past_limit=0 reinstated=0 premium=0 over_cap=0"
        + " event=ana event_loss=800 event_paid=300"
        + " limit_left=700 reinstatements_left=2 capacity=2700 total_premium=0 cap=1000 latest=p2"
    expect ask("POST wind p3 400 event=ana").starts_with("OK retained=0 paid=400 uncovered=0 ")
    expect ask_as_broker("SHOW wind event=ana") == ana_after_three_payments
  })
}

test "events interleave, and each stops at the cap" {
  with_new_or_old_data(() => {
    given(three_payments_on_ana)

    expect ask("POST wind p4 900 event=Bea")
      == "OK retained=500 paid=400 uncovered=0"
        + " within_limit=300 past_limit=100 reinstated=100 premium=10 over_cap=0"
        + " event=Bea event_loss=900 event_paid=400"
        + " limit_left=900 reinstatements_left=1 capacity=1900 total_premium=10 cap=1000 latest=p4"
    expect ask("POST wind p5 700 event=ana")
      == "OK retained=0 paid=300 uncovered=400"
        + " within_limit=300 past_limit=0 reinstated=300 premium=30 over_cap=400"
        + " event=ana event_loss=1900 event_paid=1000"
        + " limit_left=600 reinstatements_left=1 capacity=1600 total_premium=40 cap=1000 latest=p5"
    expect ask("REVERSE wind p4") == "ERR not_latest"
  })
}

test "repeats and the list of events survive a kill" {
  with_new_or_old_data(() => {
    given(three_payments_on_ana)
    given(["POST wind p4 900 event=Bea", "POST wind p5 700 event=ana"])

    kill()
    start([])
    expect ask("POST wind p2 400 event=ana")
      == "ALREADY retained=100 paid=300 uncovered=0"
        + " within_limit=300 past_limit=0 reinstated=0 premium=0 over_cap=0"
        + " event=ana event_loss=1900 event_paid=1000"
        + " limit_left=600 reinstatements_left=1 capacity=1600 total_premium=40 cap=1000 latest=p5"
    expect ask("POST wind p2 400") == "ERR reference_used"
    expect ask("POST wind p2 400 event=Bea") == "ERR reference_used"
    expect ask("LOAD wind 500 1000 2 10%") == "ERR layer_exists"
    expect ask_as_broker("EVENTS wind") == "OK Bea ana"
    expect ask_as_broker("EVENTS wind after=C") == "OK ana"
    expect ask_as_broker("EVENTS wind after=ana") == "OK"
  })
}

test "reversals put events back as they were" {
  with_new_or_old_data(() => {
    given(three_payments_on_ana)
    given(["POST wind p4 900 event=Bea", "POST wind p5 700 event=ana"])

    expect ask("REVERSE wind p5").starts_with("OK ")
    expect ask_as_broker("SHOW wind event=ana") == ana_after_three_payments
    expect ask("REVERSE wind p4")
      == "OK retained=500 paid=400 uncovered=0"
        + " within_limit=300 past_limit=100 reinstated=100 premium=10 over_cap=0"
        + " event=Bea event_loss=0 event_paid=0"
        + " limit_left=300 reinstatements_left=2 capacity=2300 total_premium=0 cap=1000 latest=p3"
    expect ask_as_broker("SHOW wind event=Bea") == "ERR no_such_event"
    expect ask_as_broker("EVENTS wind") == "OK ana"
  })
}

test "capacity can run out while an event is below the cap" {
  with_new_or_old_data(() => {
    given(three_payments_on_ana)
    given(["POST wind p4 900 event=Bea", "POST wind p5 700 event=ana"])
    given(["REVERSE wind p5", "REVERSE wind p4"])

    expect ask("POST wind q1 4000")
      == "OK retained=500 paid=1000 uncovered=2500"
        + " within_limit=300 past_limit=700 reinstated=700 premium=70 over_cap=2500"
        + " limit_left=300 reinstatements_left=1 capacity=1300 total_premium=70 cap=1000 latest=q1"
    expect ask("POST wind q2 4000").starts_with("OK retained=500 paid=1000 ")
    expect ask("POST wind p6 2000 event=Bea")
      == "OK retained=500 paid=300 uncovered=1200"
        + " within_limit=300 past_limit=0 reinstated=300 premium=30 over_cap=500"
        + " event=Bea event_loss=2000 event_paid=300"
        + " limit_left=0 reinstatements_left=0 capacity=0 total_premium=200 cap=1000 latest=p6"
    expect ask_as_broker("SHOW wind event=ana").ends_with(" can_pay=0")
  })
}

test "a malformed event or cap is refused, and changes nothing" {
  with_new_or_old_data(() => {
    given(["LOAD dam 100 1000 2 10%", "POST dam s3 800 event=storm"])

    before = ask_as_broker("SHOW dam")
    expect ask("POST dam s4 5 event=") == "ERR bad_event"
    expect ask_as_broker("EVENTS dam after=_a") == "ERR bad_event"
    expect ask("POST dam s4 5 storm") == "ERR wrong_arguments"
    expect ask("POST dam s4 5 cap=5") == "ERR wrong_arguments"
    expect ask("REVERSE dam s3 event=storm") == "ERR wrong_arguments"
    expect ask("LOAD hail 0 100 0 0% cap=0") == "ERR bad_amount"
    expect ask_as_broker("EVENTS hail") == "ERR no_such_layer"
    expect ask_as_broker("SHOW dam") == before
  })
}

test "an event belongs to one layer, and starts afresh once its payments are reversed" {
  with_server(() => {
    load_cat()
    _ = ask("LOAD wind 100 1000 2 10%")
    expect ask("POST cat p1 400 event=ana").starts_with("OK retained=100 paid=300 ")
    expect ask("POST cat p2 400 event=ana").starts_with("OK retained=0 paid=400 ")
    expect ask("POST wind p1 400 event=ana").starts_with("OK retained=100 paid=300 ")

    expect ask("REVERSE cat p2").contains(" event=ana event_loss=400 event_paid=300 ")
    expect ask("REVERSE cat p1").contains(" event=ana event_loss=0 event_paid=0 ")
    expect ask("POST cat p3 150 event=ana").starts_with("OK retained=100 paid=50 ")
    expect ask("REVERSE cat p2")
      == "ALREADY retained=0 paid=400 uncovered=0 within_limit=400 past_limit=0 reinstated=0"
        + " premium=0 event=ana event_loss=150 event_paid=50"
        + " limit_left=950 reinstatements_left=2 capacity=2950 total_premium=0 latest=p3"
    expect ask("POST cat p2 400 event=Bea") == "ERR reversed"
  })
}

test "only a new payment can be too large for its event, and a reversal makes room again" {
  with_server(() => {
    load_cat()
    expect ask("POST cat p1 1000000000000000 event=ana").starts_with("OK ")
    expect ask("POST cat p2 1 event=ana") == "ERR event_too_large"
    expect ask("POST cat p1 1000000000000000 event=ana").starts_with("ALREADY ")
    expect ask("POST cat p1 1 event=ana") == "ERR reference_used"

    _ = ask("REVERSE cat p1")
    expect ask("POST cat p2 1 event=ana").starts_with("OK ")
  })
}

test "events are listed ten at a time" {
  with_server(() => {
    _ = ask("LOAD hail 0 100 0 0%")
    for i in 1..=12 { _ = ask("POST hail p{i} 1 event=e{i}") }

    expect ask("EVENTS hail") == "OK e1 e10 e11 e12 e2 e3 e4 e5 e6 e7"
    expect ask("EVENTS hail after=e1") == "OK e10 e11 e12 e2 e3 e4 e5 e6 e7 e8"
    expect ask("EVENTS hail after=e7") == "OK e8 e9"
  })
}

test "events are listed in byte order, and only for their own layer" {
  with_server(() => {
    for name in ["ca", "cat", "cat-", "cat2"] {
      _ = ask("LOAD {name} 0 100 0 0%")
      _ = ask("POST {name} first 1 event=of-{name}")
    }

    for event in ["aa", "a_", "aB", "a0", "a/", "a.", "a-", "a", "Z"] {
      _ = ask("POST cat {event} 1 event={event}")
    }

    expect ask("EVENTS cat") == "OK Z a a- a. a/ a0 aB a_ aa of-cat"
    expect ask("EVENTS cat after=a") == "OK a- a. a/ a0 aB a_ aa of-cat"
    expect ask("EVENTS cat after=of") == "OK of-cat"
    expect ask("EVENTS cat after=z") == "OK"
    expect ask("EVENTS cat2 after=0") == "OK of-cat2"
    expect ask("EVENTS ca") == "OK of-ca"
  })
}

// ## Letter case

test "a capital letter doesn't get round the cap" {
  with_new_or_old_data(() => {
    _ = ask("LOAD gale 500 1000 2 10% cap=1000")
    _ = ask("POST gale a 1500 event=ana")
    expect ask("POST gale b 1500 event=Ana") == "ERR similar_event"
    expect ask_as_broker("SHOW gale")
      == "OK limit_left=0 reinstatements_left=2 capacity=2000 total_premium=0 cap=1000 latest=a"
    expect ask_as_broker("SHOW gale event=Ana") == "ERR no_such_event"
    expect ask("POST gale a 1500 event=Ana") == "ERR reference_used"
    expect ask("POST gale b 1500 event=ana")
      == "OK retained=0 paid=0 uncovered=1500"
        + " within_limit=0 past_limit=0 reinstated=0 premium=0 over_cap=1500"
        + " event=ana event_loss=3000 event_paid=1000"
        + " limit_left=0 reinstatements_left=2 capacity=2000 total_premium=0 cap=1000 latest=b"
  })
}

test "only a standing event on the same layer is similar, even after a kill" {
  with_new_or_old_data(() => {
    given(["LOAD fire 500 1000 1 10%", "POST fire e 100 event=mill"])
    given(["LOAD gale 500 1000 2 10% cap=1000", "POST gale a 1500 event=ana"])

    kill()
    start([])
    expect ask("POST fire k 10 event=MILL") == "ERR similar_event"
    expect ask("POST gale c 10 event=MILL").starts_with("OK ")
    expect ask("POST gale d 10 event=mill") == "ERR similar_event"
    _ = ask("REVERSE gale c")
    expect ask("POST gale d 10 event=mill").starts_with("OK ")
    expect ask("POST gale c 10 event=MILL") == "ERR reversed"
    expect ask("POST gale e 10 event=Mill2").starts_with("OK ")
    expect ask_as_broker("EVENTS gale") == "OK Mill2 ana mill"
  })
}

test "layers and references that differ in letter case are different" {
  with_new_or_old_data(() => {
    given(["LOAD gale 500 1000 2 10% cap=1000", "POST gale a 1500 event=ana"])
    given(["POST gale d 10 event=mill", "POST gale e 10 event=Mill2"])
    expect ask_as_broker("SHOW Gale") == "ERR no_such_layer"
    expect ask("REVERSE gale E") == "ERR no_such_entry"
    expect ask("POST gale E 495 event=mill")
      == "OK retained=490 paid=5 uncovered=0"
        + " within_limit=0 past_limit=5 reinstated=5 premium=1 over_cap=0"
        + " event=mill event_loss=505 event_paid=5"
        + " limit_left=995 reinstatements_left=1 capacity=1995 total_premium=1 cap=1000 latest=E"
    expect ask("REVERSE gale d") == "ERR not_latest"

    reply = ask("REVERSE gale e")
    expect reply.starts_with("OK ") and reply.ends_with(" latest=E")
    expect ask_as_broker("EVENTS gale") == "OK ana mill"
  })
}
