// Runs the built server for a script, and talks to it as the operator.
import exec
import net
import settings
import server/listener

const token = "a-token-for-this-script"

// A speech of 1,000 captions, for filling the server's memory.
pub const filler = "{"a//".repeat(1_000)}|{"a//".repeat(1_000)}"

// Runs `session` on a new server, logged in. `memory` is the server's limit, such as "64M".
pub fn with_server<E>(
  memory: Setting?,
  session: fn(edit listener.Connection) fails E,
  folder: Str = "data",
) {
  program = Env.get("PROGRAM") else panic("PROGRAM isn't set")
  command = exec.any_program(program, ["--listen", "127.0.0.1:{server_port()}", "--data", folder])
  var options = exec.Start {
    output: :pipe,
    error: :inherit,
    settings: [exec.EnvVar { name: "OPERATOR_TOKEN", value: token }],
  }

  if memory is some(value) {
    options.settings.push(exec.EnvVar { name: "STET_MEMORY", value })
  }

  :started(server) = exec.start(command, options) else panic("the server didn't start")
  if Exec.stream(server, :output)?.next() is none { panic("the server didn't start") }

  with_operator(desk => session(edit desk))

  if exec.stop(server, :term, 20s) is not :exited(0) { panic("the server didn't stop cleanly") }
}

// Runs `session` on a new connection to the running server, logged in, and then closes that.
pub fn with_operator<E>(session: fn(edit listener.Connection) fails E) {
  socket = net.connect("127.0.0.1", server_port())
  var desk = listener.wrap_outgoing(socket.id(), 60s)
  _ = ask(edit desk, "LOGIN {token}", "OK")
  session(edit desk)
}

fn server_port() -> net.Port { settings.port("PORT") else panic("PORT isn't set") }

// Sends a request, and returns the lines of its reply.
fn send(edit desk: listener.Connection, request: Str) -> List<Text> {
  desk.send("{request}\n")
  var lines = List<Text>()
  loop {
    line = desk.read_line(1 << 20).utf8_lossy()
    lines.push(line)
    if line.starts_with("OK") or line.starts_with("ERR") { return lines }
  }
}

// The same, but the last line has to begin with `ending`.
pub fn ask(edit desk: listener.Connection, request: Str, ending: Str) -> List<Text> {
  lines = send(edit desk, request)
  last = lines[lines.size - 1]
  if not last.starts_with(ending) {
    Log.line("{request.first_bytes(20)} got {last}")
    panic("wrong reply")
  }

  lines
}

// Sends a request, and returns the last line of its reply.
pub fn ending_of(edit desk: listener.Connection, request: Str) -> Text {
  lines = send(edit desk, request)
  lines[lines.size - 1]
}

// Whether a reply's last line is OK. If it isn't, it has to begin as one of these refusals does.
pub fn is_done(ending: Str, refusals: [Str]) -> Bool {
  if refusals.any(refusal => ending.starts_with(refusal)) { return false }
  if not ending.starts_with("OK") { panic("wrong reply") }
  true
}
