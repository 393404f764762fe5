// Runs the largest play that the limits allow through each command of the built server, and logs
// how long each takes. Its words are one letter long, which gives the most words and captions.
import server/listener
import ./client { ask }

fn timed(edit desk: listener.Connection, request: Str, ending: Str) -> List<Text> {
  began = Clock.monotonic()
  lines = ask(edit desk, request, ending)
  Log.line("{request.first_bytes(12)}: {lines.size} lines in {Clock.monotonic() - began}")
  lines
}

// Fills the play to exactly 5,000 speeches and 2,000,000 bytes.
fn prepare(edit desk: listener.Connection) {
  most_words = "a|{"a ".repeat(32_759)}"
  most_pauses = "{"a//".repeat(10_000)}|{"a//".repeat(10_000)}"
  _ = timed(edit desk, "ADD {most_words}", "OK speech 1")
  for _ in 0..47 { _ = ask(edit desk, "ADD {most_pauses}", "OK speech") }
  for _ in 0..4_951 { _ = ask(edit desk, "ADD a|a", "OK speech") }
  _ = timed(edit desk, "INSERT 1 {"a ".repeat(17_337)}|a", "OK speech 1")
  _ = ask(edit desk, "ADD a|a", "ERR play_full")
  _ = ask(edit desk, "REPLACE 5000 a|ab", "ERR play_full")

  _ = timed(edit desk, "REPLACE 2 {most_words}", "OK speech 2")

  // Only the speech's last caption has room for another word.
  entered = ask(edit desk, "LIST 2", "OK speech 2")
  moved = timed(edit desk, "BREAK 2.1091 29", "OK speech 2")
  restored = timed(edit desk, "BREAK 2.1091 30", "OK speech 2")
  if moved == entered or restored != entered { panic("the break didn't move there and back") }
  _ = timed(edit desk, "BREAK 3.9999 1", "OK speech 3")

  _ = timed(edit desk, "LIST", "OK speeches 5000")
}

fn perform(edit desk: listener.Connection) {
  _ = ask(edit desk, "START", "OK performance 1")
  _ = timed(edit desk, "GO 30.7", "OK performance 1")
  _ = timed(edit desk, "NEXT", "OK performance 1")

  // Every caption matches equally well.
  matches = timed(edit desk, "FIND {"a ".repeat(20)}", "OK matches 8")
  if not matches[0].starts_with("MATCH 30.9 100 ahead") { panic("the nearest ahead didn't win") }

  _ = timed(edit desk, "HEAR {"la ".repeat(50)}", "OK matches 0")

  for cue in 2..50_000 {
    _ = ask(edit desk, "GO {100 + cue % 2 * 2}", "OK performance 1")
  }

  _ = ask(edit desk, "NEXT", "ERR cues_full")
  _ = ask(edit desk, "END", "OK preparing")

  report = timed(edit desk, "REPORT", "OK performance 1")
  if report.count(line => line.starts_with("PATH")) != 50_000 { panic("the path isn't whole") }
}

// One caption is resumed as often as a performance has room for.
fn resume_throughout(edit desk: listener.Connection) {
  _ = ask(edit desk, "START", "OK performance 2")
  for _ in 0..25_000 {
    for cue in ["GO 100", "BLANK"] { _ = ask(edit desk, cue, "OK performance 2") }
  }

  _ = ask(edit desk, "END", "OK preparing")

  report = timed(edit desk, "REPORT", "OK performance 2")
  if report.count(line => line.contains("resume")) != 24_999 { panic("a resumption was missed") }
}

// The play above is one long sound. In this one each letter is two, which gives HEAR the most to
// do.
fn hear_the_most_sounds(edit desk: listener.Connection) {
  speech = "{"x".repeat(397)}|a"
  for _ in 0..5_000 { _ = ask(edit desk, "ADD {speech}", "OK speech") }
  _ = ask(edit desk, "REPLACE 5000 x{speech}", "ERR play_full")
  for request in ["START", "GO 30"] { _ = ask(edit desk, request, "OK performance 1") }

  _ = timed(edit desk, "FIND τοσον περ ευφρων", "OK matches 0")
  _ = timed(edit desk, "HEAR toson per efron", "OK matches 0")
  matches = timed(edit desk, "HEAR {"ks ".repeat(50)}", "OK matches 8")
  if not matches[0].starts_with("MATCH 31.1 100 ahead") { panic("the nearest ahead didn't win") }
}

fn main() {
  client.with_server(none, desk => {
    prepare(edit desk)
    perform(edit desk)
    resume_throughout(edit desk)
    _ = timed(edit desk, "REMOVE 1", "OK")
  })

  client.with_server(none, desk => hear_the_most_sounds(edit desk), folder: "most-sounds")
}
