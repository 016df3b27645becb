// How lines are read, and when a connection is closed.
import server/scenarios { close, send_sigterm, start, wait, write_bytes }
import ../main { ask, load_cat, send, sign_in, untouched, with_server }

with scenarios

test "a line that isn't a command closes the connection, and the lines after it aren't run" {
  with_server(() => {
    sign_in("stranger", "underwriter")
    reply = write_bytes("stranger", "HELLO\nLOAD cat 0 1 0 0%\n", 1s)
    expect reply.bytes() == "ERR unknown_command\n"
    expect reply.is_closed()
    expect ask("LOAD cat 0 1 0 0%").starts_with("OK ")
  })
}

test "a line that's too long closes the connection" {
  with_server(() => {
    reply = write_bytes("client", "LOAD {"a".repeat(1_024)}\n", 1s)
    expect reply.bytes() == "ERR line_too_long\n"
    expect reply.is_closed()
  })
}

test "a line may have 1,024 bytes before its newline, and no more" {
  with_server(() => {
    load_cat()
    sign_in("client", "broker")
    longest = write_bytes("client", "SHOW cat".pad_end(1_024) + "\n", 1s)
    expect longest.bytes() == "OK {untouched}\n" and not longest.is_closed()

    too_long = write_bytes("client", "SHOW cat".pad_end(1_025) + "\n", 1s)
    expect too_long.bytes() == "ERR line_too_long\n" and too_long.is_closed()
  })
}

test "an empty line closes the connection" {
  with_server(() => {
    sign_in("client", "broker")
    reply = write_bytes("client", "\n", 1s)
    expect reply.bytes() == "ERR unknown_command\n" and reply.is_closed()
  })
}

type Ending = dropped | silent | shutdown

// The handler meant 1200, and the line would be a valid request for less.
test "a line that's cut short isn't carried out, however its connection ends" {
  with_server(() => {
    load_cat()
    sign_in("cut", "handler")
    part = each("POST cat storm 12", "POST cat storm 12\r")
    expect write_bytes("cut", part, 1s).bytes().is_empty()
    match each(Ending.all) {
      :dropped => close("cut")
      :silent => {
        reply = write_bytes("cut", "", 31s)
        expect reply.is_closed() and reply.bytes().is_empty()
      }
      :shutdown => {
        send_sigterm()
        start([])
      }
    }

    wait(1s)
    expect ask("SHOW cat") == "OK {untouched}"
    expect ask("POST cat storm 1200").starts_with("OK retained=100 paid=1100 ")
  })
}

test "a line that arrives in pieces is carried out whole" {
  with_server(() => {
    load_cat()
    sign_in("slow", "handler")
    expect write_bytes("slow", "POST cat storm 12", 5s).bytes().is_empty()
    expect send("slow", "00\r").starts_with("OK retained=100 paid=1100 ")
  })
}

test "of lines that are sent together, the whole ones are carried out in order" {
  with_server(() => {
    load_cat()
    sign_in("batch", "handler")
    _ = write_bytes(
      "batch",
      "POST cat storm 800\nPOST cat flood 600\nREVERSE cat flood\nPOST cat quake 12",
      1s,
    )
    close("batch")
    wait(1s)
    expect ask("SHOW cat")
      == "OK limit_left=300 reinstatements_left=2 capacity=2300 total_premium=0 latest=storm"
    expect ask("POST cat flood 600") == "ERR reversed"
  })
}

test "a client has 30 seconds to sign in, and can then be silent for 30 minutes" {
  with_server(() => {
    sign_in("ann", "handler")
    expect write_bytes("stranger", "", 31s).is_closed()
    expect not write_bytes("ann", "", 29m).is_closed()
    expect write_bytes("ann", "", 1m).is_closed()
  })
}
