// A slow, plain desk for tests to compare the server with. It's written from the words of SPEC.md
// and README.md, pays a cent at a time, and shares no code with the server.

// There are few of each, and the amounts are small, so that generated steps often meet.
pub type Name = cat | marine
pub type Claim = storm | flood | quake | fire | hail
pub type Loss = Int where 1 <= it <= 20
pub type SmallLoss = Int where 1 <= it <= 3  // A retention can take this in full.
pub type Cap = Int where 1 <= it <= 15

// One is also a reference, and has nothing to do with it. Two are the same word.
pub table EventName | spelling: Str | word: Str {
  storm             | "storm"       | "storm"
  ana               | "ana"         | "ana"
  capital_ana       | "Ana"         | "ana"
}

pub data Terms { retention: Int, limit: Int, reinstatements: Int, percent: Int, cap: Cap? = none }
  where 0 <= retention <= 3 and 1 <= limit <= 9 and 0 <= reinstatements <= 3 and 0 <= percent <= 100

pub type Step =
  | load(Name, Terms)
  | show(Name)
  | show_event(Name, EventName)
  | list_events(Name, EventName?)
  | post(Name, Claim, Loss, EventName?)
  | undo(Name, Claim)

pub fn Step.line(self) -> Text {
  match self {
    :load(name, terms) =>
      "LOAD {name} {terms.retention} {terms.limit} {terms.reinstatements} {terms.percent}%"
        + field("cap", terms.cap)
    :show(name) => "SHOW {name}"
    :show_event(name, event) => "SHOW {name} event={event.spelling}"
    :list_events(name, after) => "EVENTS {name}" + field("after", after?.spelling)
    :post(name, reference, loss, event) =>
      "POST {name} {reference} {loss}" + field("event", event?.spelling)
    :undo(name, reference) => "REVERSE {name} {reference}"
  }
}

fn field<T: Shown>(label: Str, value: T?) -> Text {
  if value is some(given) { " {label}={given}" } else { "" }
}

data Cover {
  limit_left: Int,
  reinstatements_left: Int,
  premium_hundredths: Int = 0,  // In hundredths of a cent, so it's exact.
}

fn Cover.premium(self) -> Int { (@premium_hundredths + 50) / 100 }

data Posting {
  loss: Int,
  event: EventName?,
  retained: Int,
  paid: Int,
  uncovered: Int,
  premium: Int,
  split: Text,
  is_reversed: Bool = false,
}

fn Posting.money(self) -> [Int; 4] { [@retained, @paid, @uncovered, @premium] }

// `postings` is in the order that they were made.
data Layer { terms: Terms, cover: Cover, postings: Map<Claim, Posting> = Map() }

fn Layer.new(terms: Terms) -> Layer {
  cover = Cover { limit_left: terms.limit, reinstatements_left: terms.reinstatements }
  Layer { terms, cover }
}

pub data Model { layers: Map<Name, Layer> = Map() }

// Takes the step, and returns the line that the server should reply with.
pub fn Model.apply(edit self, step: Step) -> Text {
  match step {
    :load(name, terms) => @load(name, terms)
    :show(name) => "OK {(@layers.get(name) else return "ERR no_such_layer").describe()}"
    :show_event(name, event) =>
      (@layers.get(name) else return "ERR no_such_layer").show_event(event)
    :list_events(name, after) =>
      (@layers.get(name) else return "ERR no_such_layer").list_events(after)
    :post(name, reference, loss, event) => {
      edit layer = @layers.get(name) else return "ERR no_such_layer"
      layer.post(reference, loss, event)
    }
    :undo(name, reference) => {
      edit layer = @layers.get(name) else return "ERR no_such_layer"
      layer.undo(reference)
    }
  }
}

fn Model.load(edit self, name: Name, terms: Terms) -> Text {
  if @layers.get(name) is some(layer) {
    return if layer.terms == terms { "ALREADY {layer.describe()}" } else { "ERR layer_exists" }
  }

  layer = Layer(terms)
  @layers[name] = layer
  "OK {layer.describe()}"
}

fn Layer.standing(self) -> List<Claim> {
  @postings.keys().filter(reference => not @postings[reference].is_reversed)
}

fn Layer.latest(self) -> Claim? { @standing().last() }

// The standing payments on an event. The model keeps no totals, and adds these up each time.
fn Layer.payments_on(self, event: EventName?) -> List<Posting> {
  @postings.values().filter(it => event is not none and it.event == event and not it.is_reversed)
}

fn Layer.standing_events(self) -> List<EventName> {
  EventName.all.filter(event => not @payments_on(event).is_empty())
}

fn Layer.post(edit self, reference: Claim, loss: Int, event: EventName?) -> Text {
  if @postings.get(reference) is some(posting) {
    if posting.is_reversed { return "ERR reversed" }
    if posting.loss != loss or posting.event != event { return "ERR reference_used" }
    return "ALREADY {@receipt(posting)}"
  }

  cover_before = @cover
  earlier = @payments_on(event)
  if earlier.is_empty() and @standing_events().any(other => other.word == event?.word) {
    return "ERR similar_event"
  }

  var retained = 0, within = 0, past = 0, reinstated = 0, uncovered = 0, over_cap = 0
  for cent in 1..=loss {
    if earlier.sum(it => it.retained) + retained < @terms.retention {
      retained += 1
    } else if @terms.cap is some(cap)
        and earlier.sum(it => it.loss) + cent > @terms.retention + cap {
      uncovered += 1
      over_cap += 1
    } else if @cover.limit_left == 0 and @cover.reinstatements_left == 0 {
      uncovered += 1
    } else {
      if @cover.limit_left == 0 {
        @cover.reinstatements_left -= 1
        @cover.limit_left = @terms.limit
      }

      @cover.limit_left -= 1
      is_same_limit = @cover.reinstatements_left == cover_before.reinstatements_left
      if is_same_limit { within += 1 } else { past += 1 }
      if @cover.reinstatements_left < @terms.reinstatements { reinstated += 1 }
    }
  }

  @cover.premium_hundredths += reinstated * @terms.percent
  premium = @cover.premium() - cover_before.premium()
  split = "retained={retained} paid={within + past} uncovered={uncovered}"
    + " within_limit={within} past_limit={past}"
    + " reinstated={reinstated} premium={premium}"
    + field("over_cap", @terms.cap.map(_ => over_cap))
  posting = Posting { loss, event, retained, paid: within + past, uncovered, premium, split }

  @postings[reference] = posting
  "OK {@receipt(posting)}"
}

fn Layer.undo(edit self, reference: Claim) -> Text {
  posting = @postings.get(reference) else return "ERR no_such_entry"
  if posting.is_reversed { return "ALREADY {@receipt(posting)}" }
  if @latest() != reference and posting.paid > 0 { return "ERR not_latest" }

  // The other postings keep their splits, so each has to come to the same money without this one.
  var without = Layer(@terms)
  for other in @standing().filter(it => it != reference) {
    kept = @postings[other]
    _ = without.post(other, kept.loss, kept.event)
    if without.postings[other].money() != kept.money() { return "ERR not_latest" }
  }

  @cover = without.cover
  @postings[reference] = Posting { ..posting, is_reversed: true }
  "OK {@receipt(posting)}"
}

fn Layer.show_event(self, event: EventName) -> Text {
  payments = @payments_on(event)
  if payments.is_empty() { return "ERR no_such_event" }

  retained = payments.sum(it => it.retained)
  paid = payments.sum(it => it.paid)
  can_pay = if @terms.cap is some(cap) { min(@capacity(), cap - paid) } else { @capacity() }
  "OK payments={payments.size} loss={payments.sum(it => it.loss)} retained={retained} paid={paid}"
    + " uncovered={payments.sum(it => it.uncovered)} premium={payments.sum(it => it.premium)}"
    + " retention_left={@terms.retention - retained} can_pay={can_pay}"
}

fn Layer.list_events(self, after: EventName?) -> Text {
  var line: Text = "OK"
  for spelling in @standing_events().map(event => event.spelling).sorted() {
    if after is not some(last_seen) or spelling > last_seen.spelling { line.add(" {spelling}") }
  }

  line
}

fn Layer.capacity(self) -> Int {
  @cover.limit_left + @cover.reinstatements_left * @terms.limit
}

fn Layer.receipt(self, posting: Posting) -> Text {
  event = posting.event else return "{posting.split} {@describe()}"
  payments = @payments_on(event)
  "{posting.split} event={event.spelling} event_loss={payments.sum(it => it.loss)}"
    + " event_paid={payments.sum(it => it.paid)} {@describe()}"
}

fn Layer.describe(self) -> Text {
  "limit_left={@cover.limit_left} reinstatements_left={@cover.reinstatements_left}"
    + " capacity={@capacity()} total_premium={@cover.premium()}"
    + field("cap", @terms.cap)
    + field("latest", @latest())
}
