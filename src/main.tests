// What the tests in src/scenes/ share. They run the real main on a simulated network, disk and
// clock, and each file there has one subject.
import server/scenarios { close, kill, start, write_bytes, write_file }

with scenarios

const required_settings: List<Str> = [
  "--listen",
  "127.0.0.1:8090",
  "UNDERWRITERS=uma:secret-of-the-underwriter",
  "HANDLERS=hal:secret-of-the-handler",
]

pub fn with_server(scenario: fn()) {
  settings = required_settings + ["BROKERS=bea:secret-of-the-broker"]
  scenarios.run(main, settings: settings, other_programs: run_earlier_version, scenario)
}

pub fn with_server_without_brokers(scenario: fn()) {
  scenarios.run(main, settings: required_settings, scenario)
}

fn run_earlier_version(_name: Str) -> u8 {
  desk.reverse_as_earlier_version("data") catch _ { return 1 }
  0
}

// Kills the desk, and replaces its journal.
pub fn replace_journal(journal: [(Str, [u8])]) {
  kill()
  for (name, bytes) in journal { write_file("data/{name}", bytes) }
}

pub fn start_on(journal: [(Str, [u8])]) {
  replace_journal(journal)
  start([])
}

// The journal that the program from before events and caps wrote for `LOAD cat 100 1000 2 10%`,
// `POST cat storm 800` and `POST cat flood 600`, without the zeros at its end.
pub const old_journal = embed "../test/old-desk/"

// Runs a scene on an empty desk, and again on `old_journal`, to show that old data takes today's
// requests. So the scene has to leave the layer `cat` alone.
pub fn with_new_or_old_data(scenario: fn()) {
  with_server(() => {
    if each(false, true) { start_on(old_journal) }
    scenario()
  })
}

// Sends a request on the named connection, which stays open. Returns the reply, which is empty if
// there wasn't one.
pub fn send(connection: Str, request: Str) -> Text {
  write_bytes(connection, "{request}\n", 10s).bytes().utf8_lossy().trim_end()
}

pub fn sign_in(connection: Str, role: Str) {
  expect send(connection, "LOGIN {role} secret-of-the-{role}") == "OK"
}

pub fn sign_in_handlers(count: Size) {
  for i in 0..count { sign_in("handler-{i}", "handler") }
}

pub fn role_for(request: Str) -> Str {
  if request.starts_with("LOAD") { "underwriter" } else { "handler" }
}

// Sends one request on a connection of its own.
fn ask_as(role: Str, request: Str) -> Text {
  sign_in("once", role)
  reply = send("once", request)
  close("once")
  reply
}

pub fn ask(request: Str) -> Text { ask_as(role_for(request), request) }

pub fn ask_as_broker(request: Str) -> Text { ask_as("broker", request) }

// Sets the scene with requests that have to succeed.
pub fn given(requests: [Str]) {
  for request in requests { expect ask(request).starts_with("OK ") }
}

// The cover of "LOAD cat 100 1000 2 10%", before any loss.
pub const untouched = "limit_left=1000 reinstatements_left=2 capacity=3000 total_premium=0"

pub fn load_cat() { expect ask("LOAD cat 100 1000 2 10%") == "OK {untouched}" }
