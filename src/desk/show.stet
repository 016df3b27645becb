// SHOW and EVENTS, which change nothing.
part of desk

const events_per_reply = 10

pub data EventReport { totals: Event, retention_left: Cents, can_pay: Cents }

pub fn Desk.show(self, name: LayerName) -> Receipt {
  claim if @accounts.row(name) is some(account) {
    succeeds and result == Receipt { account }
  } else {
    fails Refusal.no_such_layer
  }

  Receipt { account: @account(name) }
}

pub fn Desk.show_event(self, name: LayerName, event_name: EventName) -> EventReport {
  claim match (@accounts.row(name), @events.row((name, event_name))) {
    (none, _) => fails Refusal.no_such_layer
    (some(_), none) => fails Refusal.no_such_event
    (some(account), some(totals)) => succeeds
      and result.totals == totals
      and result.retention_left == max(account.layer.terms.retention - totals.loss(), 0)
      and result.can_pay == totals.can_pay(account.layer)
  }

  layer = @account(name).layer
  totals = @events.get((name, event_name)) else fail Refusal.no_such_event
  EventReport {
    totals,
    retention_left: layer.terms.retention_left(totals.loss()),
    can_pay: totals.can_pay(layer),
  }
}

// The first few of a layer's events, in byte order, starting after `after` if that's given.
pub fn Desk.list_events(self, name: LayerName, after: EventName?) -> List<EventName> {
  claim if @accounts.row(name) is none { fails Refusal.no_such_layer } else { succeeds }
  claim if succeeds { result.size <= 10 }
  claim if succeeds {
    every listed in result { @events.row((name, listed)) is not none }
  }

  claim if succeeds and after is some(last_seen) {
    every listed in result { listed > last_seen }
  }

  claim if succeeds {
    every i in 1..result.size { result[i - 1] < result[i] }
  }

  claim if succeeds {
    every other: EventName {
      if @events.row((name, other)) is not none
          and (after is not some(last_seen) or other > last_seen) {
        result.has(other) or (result.size == 10 and other > result[9])
      }
    }
  }

  if not @accounts.has(name) { fail Refusal.no_such_layer }

  var rows = @events.all().under(name)
  if after is some(last_seen) { rows = rows.after((name, last_seen)) }
  rows.limit(events_per_reply).keys().map(((_, event_name)) => event_name)
}
