// These tests run the real main on a simulated network, disk and clock.
import tasks
import server/scenarios { checkpoint, power_loss, send_sigterm, start, write_bytes }

with scenarios

fn with_server(scenario: fn()) {
  scenarios.run(main, settings: ["--listen", "127.0.0.1:8090"], scenario)
}

// Sends a line on the named connection, which stays open. Returns the reply, which is empty if
// there wasn't one.
fn send(connection: Str, line: Str) -> Text {
  write_bytes(connection, "{line}\n", 10s).bytes().utf8_lossy().trim_end()
}

test "a speech is divided at its pauses, and survives a power failure" {
  with_server(() => {
    expect send("desk", "ADD ἰὼ ἰώ // τί φῶ; | Alas! // What can I say?") == """
      CAPTION 1.1 ἰὼ ἰώ | Alas! //
      CAPTION 1.2 τί φῶ; | What can I say?
      OK speech 1
      """

    power_loss()
    start([])
    expect send("later", "add α | a") == "CAPTION 2.1 α | a\nOK speech 2"
  })
}

test "speeches that are added at once get different numbers" {
  with_server(() => {
    replies = simulate(only: [], () => tasks.map_index(3, i => send("desk-{i}", "ADD α | a")))
    expect replies.sorted() == [1, 2, 3].map(n => "CAPTION {n}.1 α | a\nOK speech {n}")
  })
}

test "a shutdown doesn't wait for an idle client" {
  with_server(() => {
    expect send("desk", "DANCE") == "ERR unknown there's no such command"
    since = checkpoint()
    send_sigterm()
    expect since.exit_codes() == [0]
    elapsed_ms = checkpoint().at - since.at
    expect elapsed_ms < 1000
  })
}
