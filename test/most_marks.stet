// Every other byte of this play is a mark, and so is every other of the search. Each run of the
// typed pieces then matches at every piece of the play, which gives FIND the most to try.
import ./client { ask }

fn main() {
  client.with_server(none, desk => {
    desk.idle_timeout = 5m  // The build that scripts run is several times slower than a release.
    speech = "{"a-".repeat(32_250)}|b"
    for _ in 0..31 { _ = ask(edit desk, "ADD {speech}", "OK speech") }
    _ = ask(edit desk, "ADD {speech}", "ERR play_full")

    matches = ask(edit desk, "FIND {"a-".repeat(20)}", "OK matches 8")
    if not matches[0].starts_with("MATCH 1.1 100 ahead") { panic("the nearest ahead didn't win") }
  })
}
