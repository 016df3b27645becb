// In byte order, `0` is before the capitals, and `_` is between them and the small letters.
type Letter = Int where 0 <= it < 6

fn event_name(first: Bool, rest: [Letter]) -> EventName {
  var name: Text = if first { "A" } else { "a" }
  for letter in rest.first_items(3) { name.add("0AB_ab"[letter..letter + 1]) }
  EventName.of(name) else panic("it's a name")
}

test "a similar event is found among any others, even ones that are similar to each other" (
  saved: List<(Bool, List<Letter>)>,
) {
  var desk = Desk {}
  names = saved.map(((first, rest)) => event_name(first, rest))
  for name in names {
    desk.events.put(("cat", name), Event { payments: 1, paid: 1 })
  }

  for name in names {
    for asked in [name.lower_ascii(), name.upper_ascii(), "{name}a", name.replace("b", "B")] {
      is_similar = not names.any(it => it == asked)
        and names.any(it => it.lower_ascii() == asked.lower_ascii())
      expect desk.has_similar_event("cat", EventName.of(asked)) == is_similar
      for other_layer in ["ca", "cat2"] {
        expect not desk.has_similar_event(other_layer, EventName.of(asked))
      }
    }
  }
}
