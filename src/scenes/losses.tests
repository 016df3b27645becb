// Loading a layer, and posting losses to it.
import server/scenarios { power_loss, start }
import ../main { ask, given, load_cat, untouched, with_server }

with scenarios

test "a layer is loaded once, and its terms survive a power failure" {
  with_server(() => {
    expect ask("LOAD cat 100 1000 2 10%") == "OK {untouched}"

    power_loss()
    start([])
    expect ask("LOAD cat 100 1000 2 10.0%") == "ALREADY {untouched}"
    expect ask("LOAD cat 100 1000 3 10%") == "ERR layer_exists"
  })
}

const hull_after_a = "limit_left=0 reinstatements_left=2 capacity=200 total_premium=0 latest=a"

test "a LOAD is a repeat if its rate has the same value, however that's written" {
  with_server(() => {
    given(["LOAD hull 0 100 2 12.5%", "POST hull a 100"])
    for rate in ["+12.5%", "1.25e1%"] {
      expect ask("LOAD hull 0 100 2 {rate}") == "ALREADY {hull_after_a}"
    }

    expect ask("LOAD hull 0 100 2 12.5001%") == "ERR layer_exists"
  })
}

test "each reply lists the split, the premium and what's left" {
  with_server(() => {
    load_cat()
    expect ask("POST cat storm 800")
      == "OK retained=100 paid=700 uncovered=0"
        + " within_limit=700 past_limit=0 reinstated=0 premium=0"
        + " limit_left=300 reinstatements_left=2 capacity=2300 total_premium=0 latest=storm"
    expect ask("POST cat flood 600")
      == "OK retained=100 paid=500 uncovered=0"
        + " within_limit=300 past_limit=200 reinstated=200 premium=20"
        + " limit_left=800 reinstatements_left=1 capacity=1800 total_premium=20 latest=flood"
    expect ask("SHOW cat")
      == "OK limit_left=800 reinstatements_left=1 capacity=1800 total_premium=20 latest=flood"
    expect ask("POST cat quake 2500")
      == "OK retained=100 paid=1800 uncovered=600"
        + " within_limit=800 past_limit=1000 reinstated=1800 premium=180"
        + " limit_left=0 reinstatements_left=0 capacity=0 total_premium=200 latest=quake"
  })
}

test "a loss is charged the rise in the rounded total, so equal losses can differ by a cent" {
  with_server(() => {
    given(["LOAD hull 0 100 2 12.5%", "POST hull a 100"])
    expect ask("POST hull b 4")
      == "OK retained=0 paid=4 uncovered=0 within_limit=0 past_limit=4 reinstated=4 premium=1"
        + " limit_left=96 reinstatements_left=1 capacity=196 total_premium=1 latest=b"
    for request in ["POST hull c 4", "REVERSE hull c"] {
      reply = ask(request)
      expect reply.starts_with("OK ")
      expect reply.contains(" premium=0 ") and reply.contains(" total_premium=1 ")
    }

    reply = ask("REVERSE hull b")
    expect reply.starts_with("OK ") and reply.ends_with(hull_after_a)
  })
}

test "the examples that README.md gives an underwriter are right" {
  with_server(() => {
    for name in ["large", "later", "parts"] { _ = ask("LOAD {name} 100 1000 2 10%") }

    expect ask("POST large quake 5000").starts_with("OK retained=100 paid=3000 uncovered=1900 ")

    expect ask("POST later storm 1300").contains(" reinstated=200 premium=20 ")
    expect ask("POST later flood 600")
      .contains(" paid=500 uncovered=0 within_limit=500 past_limit=0 reinstated=500 premium=50 ")

    for part in ["first", "second"] {
      expect ask("POST parts {part} 400").starts_with("OK retained=100 paid=300 ")
    }

    _ = ask("POST parts third 400 event=ana")
    expect ask("POST parts fourth 400 event=ana").contains(" event_paid=700 ")

    _ = ask("LOAD capped 100 1000 2 10% cap=1000")
    expect ask("POST capped quake 5000").starts_with("OK retained=100 paid=1000 uncovered=3900 ")
  })
}

test "a loss that's sent again is paid once, even after a power failure" {
  with_server(() => {
    load_cat()
    first = ask("POST cat storm 1300")

    power_loss()
    start([])
    expect ask("POST cat storm 1300") == first.replace("OK", "ALREADY")
    expect ask("POST cat storm 1301") == "ERR reference_used"
    expect ask("SHOW cat").contains(" capacity=1800 ")
  })
}

test "a layer that wasn't loaded has no cover" {
  with_server(() => {
    expect ask("SHOW cat") == "ERR no_such_layer"
    expect ask("SHOW cat event=ana") == "ERR no_such_layer"
    expect ask("EVENTS cat") == "ERR no_such_layer"
    expect ask("POST cat storm 5") == "ERR no_such_layer"
    expect ask("REVERSE cat storm") == "ERR no_such_layer"
  })
}
