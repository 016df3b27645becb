// Signing in, what each role may do, and the tokens that stop the desk from starting.
import net
import server/scenarios {
  checkpoint, close, count_writes_containing, power_loss, run_command, send_sigterm, start, wait,
  write_bytes,
}
import ../access
import ../main { ask, load_cat, send, sign_in, untouched, with_server, with_server_without_brokers }

with scenarios

// ## Signing in

test "nothing runs without a token for the role that's named" {
  with_server(() => {
    first_line = each(
      "LOAD cat 0 1 0 0%",
      "LOGIN underwriter",
      "LOGIN underwriter guess",
      "LOGIN underwriter uma",
      "LOGIN underwriter secret-of-the-handler",
      "LOGIN admin secret-of-the-underwriter",
    )
    reply = write_bytes("stranger", "{first_line}\nLOAD cat 0 1 0 0%\n", 1s)
    expect reply.bytes() == "ERR bad_login\n"
    expect reply.is_closed()
    expect ask("SHOW cat") == "ERR no_such_layer"
  })
}

test "every role can look at a layer, but only does its own work" {
  with_server(() => {
    load_cat()
    for role in ["underwriter", "handler", "broker"] {
      sign_in(role, role)
      if role != "underwriter" { expect send(role, "LOAD new 0 1 0 0%") == "ERR not_allowed" }
      if role != "handler" {
        expect send(role, "POST cat storm 800") == "ERR not_allowed"
        expect send(role, "POST cat storm 800 event=ana") == "ERR not_allowed"
        expect send(role, "REVERSE cat storm") == "ERR not_allowed"
      }

      expect send(role, "SHOW cat") == "OK {untouched}"
      expect send(role, "SHOW cat event=ana") == "ERR no_such_event"
      expect send(role, "EVENTS cat") == "OK"
    }
  })
}

// Returns the reply to a first line, which has to close the connection.
fn refusal_of_login(line: [u8]) -> Text {
  reply = write_bytes("stranger", concat([line, "\nSHOW cat\n"]), 1s)
  expect reply.is_closed()
  close("stranger")
  reply.bytes().utf8_lossy()
}

// Wrong tokens are only counted for a public address, and a scene's clients are all local. So once
// the listener has taken the connection, this changes the address that the sign-in sees.
fn log_in_from_the_internet(token: Str) -> Text {
  _ = write_bytes("remote", "", 1ms)
  Net.peer_key.answer_next(net.PeerKey { network: 1, subnet: 1, is_public: true })
  reply = write_bytes("remote", "LOGIN handler {token}\n", 1s)
  expect reply.is_closed() == (reply.bytes() != "OK\n")
  close("remote")
  reply.bytes().utf8_lossy().trim_end()
}

test "an address that keeps guessing has to wait, but a long token still signs in" {
  with_server(() => {
    for i in 0..30 {
      expect log_in_from_the_internet("guess-{i}") == "ERR bad_login"
    }

    expect log_in_from_the_internet("guess") == "ERR too_many_tries"
    expect log_in_from_the_internet("secret-of-the-handler") == "OK"

    wait(2s)
    expect log_in_from_the_internet("guess") == "ERR bad_login"
    expect log_in_from_the_internet("guess") == "ERR too_many_tries"
  })
}

test "a token signs in to its own role alone, and a near miss learns nothing" {
  with_server(() => {
    for role in access.Role.all {
      for owner in access.Role.all.filter(other => other != role) {
        expect refusal_of_login("LOGIN {role} secret-of-the-{owner}") == "ERR bad_login\n"
      }

      token = "secret-of-the-{role}"
      for guess in [token.first_bytes(token.size - 1), "{token}x", token.upper_ascii()] {
        expect refusal_of_login("LOGIN {role} {guess}") == "ERR bad_login\n"
      }

      expect refusal_of_login(concat(["LOGIN {role} {token}", [0xff]])) == "ERR bad_login\n"
    }
  })
}

test "no token is logged, printed or saved, even one that's sent by mistake" {
  with_server(() => {
    since = checkpoint()
    power_loss()
    start([])
    load_cat()
    _ = ask("POST cat storm 800")
    _ = refusal_of_login("LOGIN underwriter secret-of-the-handler")
    _ = refusal_of_login("secret-of-the-broker")
    expect ask("LOGIN underwriter secret-of-the-underwriter") == "ERR unknown_command"
    send_sigterm()

    expect since.places_reached("secret-of").is_empty()
    expect not since.output().contains("secret-of")
    expect count_writes_containing("secret-of") == 0

    // These show that the searches do find a text that's there.
    expect since.output().contains("listening") and count_writes_containing("storm") > 0
    expect since.places_reached("backup") == [:log]
  })
}

test "brokers are optional, and without them nobody signs in as one" {
  with_server_without_brokers(() => {
    load_cat()
    expect refusal_of_login("LOGIN broker secret-of-the-broker") == "ERR bad_login\n"
    expect refusal_of_login("LOGIN broker secret-of-the-handler") == "ERR bad_login\n"
  })
}

// ## Unsafe tokens

// Starts the desk with one setting changed, and expects it to exit with 2 before it listens. It has
// to name just the settings in `at_fault`, and not show `token` or any other. Returns its last
// words.
fn refusal_to_start(setting: Str, at_fault: [Str], token: Str) -> Text {
  ended = run_command("'{setting}' --listen 127.0.0.1:8090")
  expect ended.exit_code == 2 and ended.stdout.is_empty()
  expect not ended.stderr.contains(token) and not ended.stderr.contains("secret-of")

  error_line = ended.stderr.lines().last() else ""
  for name in token_settings { expect error_line.contains(name) == at_fault.has(name) }
  error_line
}

const token_settings: [Str] = ["UNDERWRITERS", "HANDLERS", "BROKERS"]

test "a token under 16 bytes stops the start, in any setting and in either form" {
  with_server(() => {
    send_sigterm()
    name = each(token_settings)
    (value, token) = each(
      ("hal:4821", "4821"),
      ("a-handler-with-a-long-name:4821", "4821"),
      (`{"4821":"a-handler-with-a-long-name"}`, "4821"),
      (`  { "4821" : "a:handler-with-a-long-name" }`, "4821"),
      ("bea:example-broker-token,bob:0123456789abcde", "0123456789abcde"),
      ("bob:0123456789abcde,bea:example-broker-token", "0123456789abcde"),
      (`{"example-broker-token":"bea","0123456789abcde":"bob"}`, "0123456789abcde"),
      (`{"\u0034\u0038\u0032\u0031":"hal"}`, "4821"),
      ("hal:ééééééé1", "ééééééé1"),
    )
    expect refusal_to_start("{name}={value}", [name], token).contains("under 16 bytes")
  })
}

test "a token of exactly 16 bytes signs in, whatever its owner's name" {
  with_server(() => {
    (value, token) = each(
      ("bea:example-broker-token,bob:0123456789abcdef", "0123456789abcdef"),
      (`{"0123456789abcdef":"b"}`, "0123456789abcdef"),
      ("b:01234567:9abcde:", "01234567:9abcde:"),
      (`{"0,2:4\"6789abcde\u007d":"b,c:d"}`, `0,2:4"6789abcde}`),
      (`{"0123456789abcdef":"half-a-pair-\ud800"}`, "0123456789abcdef"),
      ("b:éééééééé", "éééééééé"),
    )
    start(["BROKERS={value}"])
    expect send("broker", "LOGIN broker {token}") == "OK"
  })
}

test "a setting may still list no tokens" {
  with_server(() => {
    start(["BROKERS=\{}"])
    expect refusal_of_login("LOGIN broker secret-of-the-broker") == "ERR bad_login\n"
  })
}

test "a token that's in two settings stops the start, whatever its names and forms" {
  with_server(() => {
    send_sigterm()
    name = each(token_settings)
    (other, owner, token) = each(
      ("UNDERWRITERS", "uma", "secret-of-the-underwriter"),
      ("HANDLERS", "hal", "secret-of-the-handler"),
      ("BROKERS", "bea", "secret-of-the-broker"),
    )
    if name == other { return }

    value = each(
      "{owner}:{token}",
      "ann:a-token-of-her-own,bob:{token}",
      "\{\"{token.replace("-", `\u002d`)}\":\"bob\"}",
    )
    expect refusal_to_start("{name}={value}", [name, other], token).contains("shares a token")
  })
}

test "one person may hold two roles, with a token for each" {
  with_server(() => {
    start(["HANDLERS=uma:secret-of-the-handler"])
    sign_in("posting", "handler")
    sign_in("loading", "underwriter")
    expect refusal_of_login("LOGIN handler secret-of-the-underwriter") == "ERR bad_login\n"
  })
}
