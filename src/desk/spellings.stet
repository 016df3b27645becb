// The search for an event whose name differs from a new one only in letter case.
part of desk

// Whether a payment on `event` would start it beside another spelling of its name.
//
// An index would answer that in one step, but a desk that was filled without one has no memory for
// it. So this skips through the layer's events, from each place where a spelling could be to the
// next.
fn Desk.has_similar_event(self, name: LayerName, event: EventName?) -> Bool {
  claim result
    == (event is some(named) and @events.row((name, named)) is none and any other: EventName {
      @events.row((name, other)) is not none and other.equals_no_case_ascii(named)
    })

  event_name = event else return false
  if @events.has((name, event_name)) { return false }

  var next = spelling.first(event_name)
  loop {
    invariant every other: EventName {
      if @events.row((name, other)) is not none and other.equals_no_case_ascii(event_name) {
        next <= other.bytes
      }
    }

    text = next.utf8() else panic("a name is ASCII")
    from = EventName.of(text) else panic("a name is valid in any letter case")
    found = @first_event_from(name, from) else return false
    if found.equals_no_case_ascii(event_name) { return true }
    next = spelling.next_after(event_name, found) else return false
  }
}

// The layer's first event in byte order that isn't before `from`.
fn Desk.first_event_from(self, name: LayerName, from: EventName) -> EventName? {
  claim if result is some(found) { @events.row((name, found)) is not none and from <= found }
  claim every other: EventName {
    if @events.row((name, other)) is not none and from <= other {
      result is some(found) and found <= other
    }
  }

  keys = @events.all().under(name).from((name, from)).limit(1).keys()
  (_, found) = try keys.first()
  found
}
