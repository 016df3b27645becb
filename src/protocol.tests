fn refusal_of(line: [u8]) -> Refusal? {
  _ = parse(line) catch reason { return reason }
  none
}

test "LOAD takes the terms in order" {
  terms = Terms { retention: 100, limit: 1000, reinstatements: 2, rate: 7.125 }
  expect parse("LOAD Cat/2027-1  100 1000 2 7.125% ") == :load("Cat/2027-1", terms)
}

test "LOAD may end with a cap" {
  terms = Terms { retention: 100, limit: 1000, reinstatements: 2, rate: 10, cap: 500 }
  expect parse("LOAD cat 100 1000 2 10% cap=500") == :load("cat", terms)
}

test "POST may end with an event" {
  expect parse("POST cat p1 400") == :post("cat", "p1", 400, none)
  expect parse("POST cat p1 400 event=Ana/2027") == :post("cat", "p1", 400, "Ana/2027")
}

test "the ends of each range are accepted" {
  expect refusal_of("LOAD a 0 1 0 0%") is none
  expect refusal_of("LOAD {"a".repeat(64)} 1000000000000000 1000000000000000 1000 100%") is none
  expect refusal_of("LOAD a 0 1 0 0% cap=1") is none
  expect refusal_of("LOAD a 0 1 0 0% cap=1000000000000000") is none
  expect refusal_of("POST a x 1 event={"e".repeat(64)}") is none
}

test "a malformed request is told why" {
  for (line, reason) in [
    ("", Refusal.unknown_command),
    ("load a 0 1 0 0%", :unknown_command),
    ("LOAD a 0 1 0", :wrong_arguments),
    ("LOAD a 0 1 0 0% 0", :wrong_arguments),
    ("LOAD é 0 1 0 0%", :bad_name),
    ("LOAD -a 0 1 0 0%", :bad_name),
    ("LOAD a=b 0 1 0 0%", :bad_name),
    ("LOAD {"a".repeat(65)} 0 1 0 0%", :bad_name),
    ("LOAD a -1 1 0 0%", :bad_amount),
    ("LOAD a 1.50 1 0 0%", :bad_amount),
    ("LOAD a 0 0 0 0%", :bad_amount),
    ("LOAD a 0 1000000000000001 0 0%", :bad_amount),
    ("LOAD a 99999999999999999999 1 0 0%", :bad_amount),
    ("LOAD a 0 1 -1 0%", :bad_reinstatements),
    ("LOAD a 0 1 1001 0%", :bad_reinstatements),
    ("LOAD a 0 1 0 10", :bad_rate),
    ("LOAD a 0 1 0 %", :bad_rate),
    ("LOAD a 0 1 0 -1%", :bad_rate),
    ("LOAD a 0 1 0 100.0001%", :bad_rate),
    ("LOAD a 0 1 0 1.00001%", :bad_rate),
    ("LOAD a 0 1 0 0% cap=0", :bad_amount),
    ("LOAD a 0 1 0 0% cap=", :bad_amount),
    ("LOAD a 0 1 0 0% cap=-1", :bad_amount),
    ("LOAD a 0 1 0 0% cap=1000000000000001", :bad_amount),
    ("LOAD a 0 1 0 0% cap", :wrong_arguments),
    ("LOAD a 0 1 0 0% CAP=1", :wrong_arguments),
    ("LOAD a 0 1 0 0% cap=1 cap=1", :wrong_arguments),
    ("LOAD - 0 1 0 0% 0", :wrong_arguments),
    ("SHOW", :wrong_arguments),
    ("SHOW a e", :wrong_arguments),
    ("SHOW a after=e", :wrong_arguments),
    ("SHOW a event=e event=e", :wrong_arguments),
    ("SHOW a event=", :bad_event),
    ("EVENTS", :wrong_arguments),
    ("EVENTS a event=e", :wrong_arguments),
    ("EVENTS a after=e f", :wrong_arguments),
    ("EVENTS -", :bad_name),
    ("EVENTS a after=", :bad_event),
    ("POST a 5", :wrong_arguments),
    ("POST a - 5", :bad_reference),
    ("REVERSE a", :wrong_arguments),
    ("REVERSE a -", :bad_reference),
    ("REVERSE a x event=e", :wrong_arguments),
    ("POST a x 5 event=", :bad_event),
    ("POST a x 5 event=_e", :bad_event),
    ("POST a x 5 event=event=e", :bad_event),
    ("POST a x 5 event={"e".repeat(65)}", :bad_event),
    ("POST a x 5 e", :wrong_arguments),
    ("POST a x 5 cap=5", :wrong_arguments),
    ("POST a x 5 event=e event=e", :wrong_arguments),
    ("POST a x event=e 5", :wrong_arguments),
    ("POST a x event=e", :bad_amount),
    ("POST a x 0", :bad_amount),
    ("POST a x -5", :bad_amount),
    ("POST a x 1000000000000001", :bad_amount),
  ] {
    expect refusal_of(line) == reason
  }

  expect refusal_of([0xff]) == :unknown_command
}
