// Data that earlier versions saved. The scenes that call `with_new_or_old_data`, in the other
// files, also send today's requests to the oldest of it.
import server/scenarios { checkpoint, kill, run_command, start }
import ../main {
  ask, ask_as_broker, given, old_journal, replace_journal, start_on, untouched, with_server,
}
import ../model { Model, Step }

with scenarios

// ## From before events and caps

test "old entries are repeated and reversed as they were" {
  with_server(() => {
    start_on(old_journal)
    expect ask("LOAD cat 100 1000 2 10%").starts_with("ALREADY ")
    expect ask("POST cat flood 600 event=flood") == "ERR reference_used"
    expect ask("POST cat flood 600")
      == "ALREADY retained=100 paid=500 uncovered=0"
        + " within_limit=300 past_limit=200 reinstated=200 premium=20"
        + " limit_left=800 reinstatements_left=1 capacity=1800 total_premium=20 latest=flood"
    for reference in ["flood", "storm"] { expect ask("REVERSE cat {reference}").starts_with("OK ") }
    expect ask("SHOW cat") == "OK {untouched}"
  })
}

test "an old layer takes events" {
  with_server(() => {
    start_on(old_journal)
    expect ask_as_broker("SHOW cat")
      == "OK limit_left=800 reinstatements_left=1 capacity=1800 total_premium=20 latest=flood"
    expect ask_as_broker("EVENTS cat") == "OK"
    expect ask("POST cat s2 60 event=storm")
      == "OK retained=60 paid=0 uncovered=0"
        + " within_limit=0 past_limit=0 reinstated=0 premium=0"
        + " event=storm event_loss=60 event_paid=0"
        + " limit_left=800 reinstatements_left=1 capacity=1800 total_premium=20 latest=s2"
    expect ask_as_broker("SHOW cat event=storm")
      == "OK payments=1 loss=60 retained=60 paid=0 uncovered=0 premium=0"
        + " retention_left=40 can_pay=1800"
    expect ask("POST cat s3 999999999999941 event=storm") == "ERR event_too_large"
    expect ask("POST cat s3 999999999999940 event=storm").starts_with("OK retained=40 paid=1800 ")
    expect ask("POST cat s3 999999999999940 event=storm")
      .starts_with("ALREADY retained=40 paid=1800 ")
  })
}

// ## With two spellings of an event

// The journal that the program of 52e5047 wrote for `LOAD gale 500 1000 2 10% cap=1000`,
// `POST gale a 1500 event=ana` and `POST gale b 1500 event=Ana`.
const two_spellings_journal = embed "../../test/two-spellings/"

test "two spellings that were saved both take payments, but a third is refused" {
  with_server(() => {
    start_on(two_spellings_journal)
    expect ask_as_broker("EVENTS gale") == "OK Ana ana"
    expect ask("POST gale b 1500 event=Ana").starts_with("ALREADY ")
    for posting in ["c 10 event=Ana", "d 10 event=ana"] {
      reply = ask("POST gale {posting}")
      expect reply.starts_with("OK retained=0 paid=0 ") and reply.contains(" over_cap=10 ")
    }

    expect ask("POST gale e 10 event=ANA") == "ERR similar_event"
  })
}

test "a saved spelling that has been reversed is refused while the other stands" {
  with_server(() => {
    start_on(two_spellings_journal)
    given(["REVERSE gale b"])
    expect ask("POST gale c 10 event=Ana") == "ERR similar_event"

    given(["REVERSE gale a"])
    expect ask("POST gale c 10 event=Ana").starts_with("OK retained=10 ")
    expect ask_as_broker("EVENTS gale") == "OK Ana"
  })
}

// ## With a reversed entry as the latest

// The journal after the program of 52e5047 took `LOAD fire 500 1000 1 10%`, posted `a` 900, `b` 300
// and `c` 1300, and reversed `b`, and then the program of 8a010c5 reversed `c`.
const reversed_latest_journal = embed "../../test/reversed-latest/"

const fire_after_a = "limit_left=600 reinstatements_left=1 capacity=1600 total_premium=0 latest=a"

test "a reversed entry that an earlier version left as the latest gives way to a standing one" {
  with_server(() => {
    start_on(reversed_latest_journal)
    expect ask_as_broker("SHOW fire") == "OK {fire_after_a}"

    repeat = ask("REVERSE fire b")
    expect repeat.starts_with("ALREADY ") and repeat.ends_with(fire_after_a)
    expect ask("REVERSE fire a")
      == "OK retained=500 paid=400 uncovered=0 within_limit=400 past_limit=0 reinstated=0 premium=0"
        + " limit_left=1000 reinstatements_left=1 capacity=2000 total_premium=0"
  })
}

test "the correction is saved before the desk listens, so it's only logged once" {
  with_server(() => {
    since = checkpoint()
    start_on(reversed_latest_journal)
    corrections =
      since.log_lines().filter(line => line.contains("the latest entry of fire had been reversed"))
    expect corrections.size == 1

    kill()
    restart = checkpoint()
    start([])
    expect not restart.was_logged("had been reversed")
    expect ask_as_broker("SHOW fire") == "OK {fire_after_a}"
  })
}

test "whatever fails as the desk starts, it never gives a reversed entry as the latest" {
  with_server(() => {
    replace_journal(reversed_latest_journal)
    simulate(() => start([]))
    expect ask("SHOW fire") == "OK {fire_after_a}"
  })
}

test "whatever an earlier version's reversals leave, every reply is the one that the model gives" (
  terms: model.Terms,
  postings: [(model.Name, model.SmallLoss, model.EventName?, Bool); 4],
  later_steps: List<Step>,
) {
  // With this retention, most of the small losses pay nothing, and can be reversed out of turn.
  var steps = model.Name.all.map(name => Step.load(name, model.Terms { ..terms, retention: 3 }))
  for i, (name, loss, event, _) in postings {
    steps.push(:post(name, model.Claim.all[i], loss, event))
  }

  for name in model.Name.all { steps.push(:post(name, :hail, 5, none)) }
  for i, (name, _, _, is_kept) in postings {
    if not is_kept { steps.push(:undo(name, model.Claim.all[i])) }
  }

  var checks = model.Name.all.map(name => Step.show(name)) + later_steps
  for reference in reverse model.Claim.all {
    checks += model.Name.all.map(name => Step.undo(name, reference))
  }

  with_server(() => {
    var expected = Model {}
    for step in steps { expect ask(step.line()) == expected.apply(step) }

    kill()
    expect run_command("", program: "earlier").exit_code == 0
    for name in model.Name.all { _ = expected.apply(:undo(name, :hail)) }

    start([])
    for step in checks { expect ask(step.line()) == expected.apply(step) }
  })
}
