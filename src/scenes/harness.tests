// What the scenes in this folder share. A scene runs the real main on a simulated network, disk and
// clock.
import server/scenarios { power_loss, start, write_bytes }
import ../main

// ## The server

pub const token = "a-token-for-these-tests"

// Starts the server, with the operator logged in on the connection "desk".
pub fn with_server(scenario: fn()) {
  scenarios.run(
    main.main,
    settings: ["--listen", "127.0.0.1:8090", "OPERATOR_TOKEN={token}"],
    () => {
      log_in("desk")
      scenario()
    },
  )
}

// The operator is then logged in on the connection "later".
pub fn restart_after_power_loss() {
  power_loss()
  start([])
  log_in("later")
}

// ## Connections

// Sends bytes on the named connection, which stays open. Returns just what has come back within the
// timeout, which may be nothing.
pub fn exchange(connection: Str, bytes: [u8], timeout: Duration) -> Text {
  write_bytes(connection, bytes, timeout).bytes().utf8_lossy()
}

// The same for a line, and without the reply's last line ending.
pub fn send(connection: Str, line: Str, timeout: Duration = 10s) -> Text {
  exchange(connection, "{line}\n", timeout).trim_end()
}

pub fn log_in(connection: Str) { expect send(connection, "LOGIN {token}") == "OK" }

pub fn first_line(reply: Str) -> Text { reply.cut('\n').0 }

// ## The operator

// Sends the operator's line, and returns the word after ERR, or else the whole reply.
pub fn refusal_of(line: Str) -> Text {
  reply = send("desk", line)
  if reply.strip_prefix("ERR ") is some(reason) { reason.cut(' ').0 } else { reply }
}

pub fn add_speeches(speeches: [Str]) {
  for speech in speeches { expect send("desk", "ADD {speech}").contains("OK speech") }
}

// Starts a performance of three captions, 1.1 to 1.3.
pub fn start_performance() {
  expect send("desk", "ADD α // β // γ | a // b // c").ends_with("OK speech 1")
  expect send("desk", "START").ends_with("OK performance 1")
}

// ## The projector

// `screen` is the line that it has to be sent first.
pub fn connect_projector(screen: Str = "BLANK") {
  log_in("projector")
  expect send("projector", "WATCH") == screen
}

// Returns what the projector has been sent since it was last asked.
pub fn projected() -> Text { exchange("projector", "", 1s) }
