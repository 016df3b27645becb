// Reads a line as a request, and writes a reply as a line. README.md describes both.
import ./desk { Receipt }
import ./layer { Terms }
import ./owner { Reply, Request }
import ./refusal { Refusal }
import ./units { Cents, LayerName, Percent, PositiveCents, Rate, Reinstatements }

pub fn parse(line: [u8]) -> Request {
  text = line.utf8() else fail Refusal.unknown_command
  match text.words().list()[..] {
    ["LOAD", name, retention, limit, reinstatements, rate] => :load(parse_name(name), Terms {
      retention: parse_cents(retention),
      limit: parse_positive_cents(limit),
      reinstatements: parse_reinstatements(reinstatements),
      rate: parse_rate(rate),
    })
    ["LOAD", ..] => fail Refusal.wrong_arguments
    else => fail Refusal.unknown_command
  }
}

fn parse_name(word: Str) -> LayerName { LayerName.of(word) else fail Refusal.bad_name }

fn parse_cents(word: Str) -> Cents {
  number = word.parse_digits(10) else fail Refusal.bad_amount
  Cents.of(number) else fail Refusal.bad_amount
}

fn parse_positive_cents(word: Str) -> PositiveCents {
  PositiveCents.of(parse_cents(word)) else fail Refusal.bad_amount
}

fn parse_reinstatements(word: Str) -> Reinstatements {
  number = word.parse_digits(10) else fail Refusal.bad_reinstatements
  Reinstatements.of(number) else fail Refusal.bad_reinstatements
}

// The percent sign is required, so that 0.1 can't be sent for 10%.
fn parse_rate(word: Str) -> Rate {
  number = word.strip_suffix("%") else fail Refusal.bad_rate
  percent = Percent.read(number) else fail Refusal.bad_rate
  Rate.of(percent) else fail Refusal.bad_rate
}

pub fn format(reply: Reply) -> Text {
  match reply {
    :done(receipt) => format_receipt(receipt)
    :refused(reason) => "ERR {reason.name}"
    :not_saved => "ERR not_saved"
    :outcome_unknown => "ERR outcome_unknown"
  }
}

fn format_receipt(receipt: Receipt) -> Text {
  status = if receipt.is_repeat { "ALREADY" } else { "OK" }
  "{status} capacity={receipt.layer.capacity()}"
}
