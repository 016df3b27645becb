// These tests run the real main on a simulated network, disk and clock.
import server/scenarios { checkpoint, power_loss, send_sigterm, start, write_bytes }

with scenarios

fn with_server(scenario: fn()) {
  scenarios.run(main, settings: ["--listen", "127.0.0.1:8090"], scenario)
}

// Sends a request on the named connection, which stays open. Returns the reply, which is empty if
// there wasn't one.
fn send(connection: Str, request: Str) -> Text {
  write_bytes(connection, "{request}\n", 10s).bytes().utf8_lossy().trim_end()
}

test "a layer is loaded once, and its terms survive a power failure" {
  with_server(() => {
    expect send("before", "LOAD cat 100 1000 2 10%") == "OK capacity=3000"

    power_loss()
    start([])
    expect send("after", "LOAD cat 100 1000 2 10.0%") == "ALREADY capacity=3000"
    expect send("after", "LOAD cat 100 1000 3 10%") == "ERR layer_exists"
  })
}

test "a line that isn't a command closes the connection, and the lines after it aren't run" {
  with_server(() => {
    reply = write_bytes("stranger", "HELLO\nLOAD cat 0 1 0 0%\n", 1s)
    expect reply.bytes() == "ERR unknown_command\n"
    expect reply.is_closed()
    expect send("client", "LOAD cat 0 1 0 0%").starts_with("OK ")
  })
}

test "a line that's too long closes the connection" {
  with_server(() => {
    reply = write_bytes("client", "LOAD {"a".repeat(1_024)}\n", 1s)
    expect reply.bytes() == "ERR line_too_long\n"
    expect reply.is_closed()
  })
}

test "a shutdown doesn't wait for an idle client" {
  with_server(() => {
    expect send("client", "LOAD cat 0 1 0 0%").starts_with("OK ")
    since = checkpoint()
    send_sigterm()
    expect since.exit_codes() == [0]
    expect checkpoint().at - since.at < 1000
  })
}
