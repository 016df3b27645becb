// Reads a line as a request, and writes a reply as a line. README.md describes both.
import ./access { Role }
import ./desk { EventReport, NamedEvent, Receipt }
import ./layer { Layer, Split, Terms }
import ./owner { Reply, Request }
import ./refusal { Refusal }
import ./units {
  Cents, EventName, LayerName, Percent, PositiveCents, Rate, Reference, Reinstatements,
}

pub data Login { role: Role, token: Text }

pub fn parse_login(line: [u8]) -> Login {
  text = line.utf8() else fail Refusal.bad_login
  ["LOGIN", role, token] = text.words().list()[..] else fail Refusal.bad_login
  Login { role: Role.from_name(role) else fail Refusal.bad_login, token }
}

pub fn parse(line: [u8]) -> Request {
  text = line.utf8() else fail Refusal.unknown_command
  words = text.words().list()
  match words[..] {
    ["LOAD", name, retention, limit, reinstatements, rate, ..] => {
      cap = optional_word(words[6..], "cap=")
      :load(parse_name(name), Terms {
        retention: parse_cents(retention),
        limit: parse_positive_cents(limit),
        reinstatements: parse_reinstatements(reinstatements),
        rate: parse_rate(rate),
        cap: cap.map(word => parse_positive_cents(word)),
      })
    }
    ["SHOW", name, ..] => match optional_word(words[2..], "event=") {
      none => :show(parse_name(name))
      some(event) => :show_event(parse_name(name), parse_event(event))
    }
    ["EVENTS", name, ..] => {
      after = optional_word(words[2..], "after=")
      :list_events(parse_name(name), after.map(word => parse_event(word)))
    }
    ["POST", name, reference, loss, ..] => {
      event = optional_word(words[4..], "event=")
      :post(
        parse_name(name),
        parse_reference(reference),
        parse_positive_cents(loss),
        event.map(word => parse_event(word)),
      )
    }
    ["REVERSE", name, reference] => :reverse_entry(parse_name(name), parse_reference(reference))
    ["LOAD" | "SHOW" | "EVENTS" | "POST" | "REVERSE", ..] => fail Refusal.wrong_arguments
    else => fail Refusal.unknown_command
  }
}

// Reads the words after a request's fixed ones. There may be one, which has to begin with `label`.
fn optional_word(extra: [Str], label: Str) -> Text? {
  if extra.is_empty() { return none }
  [word] = extra else fail Refusal.wrong_arguments
  word.strip_prefix(label) else fail Refusal.wrong_arguments
}

fn parse_name(word: Str) -> LayerName { LayerName.of(word) else fail Refusal.bad_name }

fn parse_reference(word: Str) -> Reference { Reference.of(word) else fail Refusal.bad_reference }

fn parse_event(word: Str) -> EventName { EventName.of(word) else fail Refusal.bad_event }

fn parse_cents(word: Str) -> Cents {
  number = word.parse_digits(10) else fail Refusal.bad_amount
  Cents.of(number) else fail Refusal.bad_amount
}

fn parse_positive_cents(word: Str) -> PositiveCents {
  PositiveCents.of(parse_cents(word)) else fail Refusal.bad_amount
}

fn parse_reinstatements(word: Str) -> Reinstatements {
  number = word.parse_digits(10) else fail Refusal.bad_reinstatements
  Reinstatements.of(number) else fail Refusal.bad_reinstatements
}

// The percent sign is required, so that 0.1 can't be sent for 10%.
fn parse_rate(word: Str) -> Rate {
  number = word.strip_suffix("%") else fail Refusal.bad_rate
  percent = Percent.read(number) else fail Refusal.bad_rate
  Rate.of(percent) else fail Refusal.bad_rate
}

pub fn format(reply: Reply) -> Text {
  match reply {
    :done(receipt) => format_receipt(receipt)
    :event(report) => format_report(report)
    :event_names(names) => if names.is_empty() { "OK" } else { "OK {names.join(" ")}" }
    :refused(reason) => "ERR {reason.name}"
    :not_saved => "ERR not_saved"
    :outcome_unknown => "ERR outcome_unknown"
  }
}

fn format_receipt(receipt: Receipt) -> Text {
  var line: Text = if receipt.is_repeat { "ALREADY" } else { "OK" }
  layer = receipt.account.layer
  if receipt.split is some(split) {
    line.add(" {format_split(split)}")
    if layer.terms.cap is not none { line.add(" over_cap={split.over_cap}") }
  }

  if receipt.event is some(event) { line.add(" {format_event(event)}") }
  line.add(" {format_cover(layer)}")
  if layer.terms.cap is some(cap) { line.add(" cap={cap}") }
  if receipt.account.latest is some(reference) { line.add(" latest={reference}") }
  line
}

fn format_report(report: EventReport) -> Text {
  totals = report.totals
  "OK payments={totals.payments} loss={totals.loss()} retained={totals.retained}"
    + " paid={totals.paid} uncovered={totals.uncovered} premium={totals.premium}"
    + " retention_left={report.retention_left} can_pay={report.can_pay}"
}

fn format_split(split: Split) -> Text {
  "retained={split.retained} paid={split.paid} uncovered={split.uncovered}"
    + " within_limit={split.within_limit} past_limit={split.past_limit()}"
    + " reinstated={split.reinstated} premium={split.premium}"
}

fn format_event(event: NamedEvent) -> Text {
  "event={event.name} event_loss={event.totals.loss()} event_paid={event.totals.paid}"
}

fn format_cover(cover: Layer) -> Text {
  "limit_left={cover.limit_left()} reinstatements_left={cover.reinstatements_left()}"
    + " capacity={cover.capacity()} total_premium={cover.premium()}"
}
