// Generated requests, whose replies are compared with those of the model in src/model.tests.
import server/scenarios
import ../main { ask, with_server }
import ../model { Model, Step }

with scenarios

fn expect_model_replies(steps: [Step]) {
  with_server(() => {
    var expected = Model {}
    for step in steps { expect ask(step.line()) == expected.apply(step) }
  })
}

test "every reply is the one that a plain model gives" (terms: model.Terms, steps: List<Step>) {
  expect_model_replies([Step.load(:cat, terms)] + steps)
}

// Generated steps seldom reverse several entries in a row.
test "a run of losses can be reversed to the start" (
  terms: model.Terms,
  losses: [(model.Loss, model.EventName?); 5],
) {
  var steps: List<Step> = [:load(:cat, terms)]
  questions: List<Step> = [
    :show_event(:cat, :ana),
    :show_event(:cat, :storm),
    :list_events(:cat, none),
  ]
  for i, (loss, event) in losses { steps.push(:post(:cat, model.Claim.all[i], loss, event)) }
  for reference in reverse model.Claim.all { steps += questions + [Step.undo(:cat, reference)] }

  expect_model_replies(steps + questions)
}

// Generated steps seldom reverse an older entry. These losses are small, so that many pay nothing.
test "postings and reversals in any order get the replies that the model gives" (
  terms: model.Terms,
  postings: [(model.SmallLoss, model.EventName?, model.Claim); 5],
) {
  var steps: List<Step> = [:load(:cat, model.Terms { ..terms, limit: min(terms.limit, 2) })]
  for i, (loss, event, mistake) in postings {
    steps += [Step.post(:cat, model.Claim.all[i], loss, event), Step.undo(:cat, mistake)]
  }

  for reference in model.Claim.all + model.Claim.all.reversed() {
    steps += [Step.undo(:cat, reference), Step.show_event(:cat, :ana)]
  }

  expect_model_replies(steps + [Step.list_events(:cat, none)])
}
