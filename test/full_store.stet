// Fills the built server's store in the middle of a performance, which has to go on. A simulated
// server has no memory limit, so no scene can show this.
import tasks
import server/listener
import ./client { ask, ending_of, filler, is_done }

// Its 240 bytes are the most that a cue can hold.
const widest = "𐅵".repeat(60)

// The reserve is about 1% of the server's memory, which here is some 2,400 of these cues.
const cues_per_night = 500

// How a full store refuses a change.
const store_full: [Str] = ["ERR unsaved"]

fn nearly_fill(edit desk: listener.Connection) {
  _ = ask(edit desk, "ADD α // β | {widest} // {widest}", "OK speech 1")
  var speeches = 1
  while is_done(ending_of(edit desk, "ADD {filler}"), store_full) { speeches += 1 }
  for removed in 0..5 { _ = ask(edit desk, "REMOVE {speeches - removed}", "OK") }

  // The store can take up to a second to notice the room, and would refuse the first START.
  _ = tasks.sleep(2s)
}

fn perform(edit desk: listener.Connection) {
  for cue in 0..cues_per_night {
    position = "1.{2 - cue % 2}"
    lines = ask(edit desk, "GO {position}", "OK performance")
    if lines[0] != "SHOW {position} {widest}" { panic("the wrong caption was shown") }
  }

  for request in ["NEXT", "BLANK", "BACK"] { _ = ask(edit desk, request, "OK performance") }

  // Nearly every caption matches, and there's no room to keep them all.
  matches = ask(edit desk, "FIND a", "OK matches 8")
  if not matches[0].starts_with("MATCH 2.1 100 ahead") { panic("the nearest ahead didn't win") }

  // The rest of the play is one long a, which begins in 2.1.
  heard = ask(edit desk, "HEAR ava", "OK matches 1")
  if not heard[0].starts_with("MATCH 2.1 100 ahead") { panic("the wrong caption was heard") }

  _ = ask(edit desk, "END", "OK preparing")
}

fn main() {
  client.with_server("64M", desk => {
    nearly_fill(edit desk)

    // START may not use the reserve. So when it's refused, the store filled up the night before.
    var nights = 0
    while is_done(ending_of(edit desk, "START"), store_full) {
      perform(edit desk)
      nights += 1
      if nights == 100 { panic("the store never filled up") }
    }

    // A reply that doesn't fit is refused, and the operator stays connected.
    _ = ask(edit desk, "LIST", "ERR busy")

    // Nor is there room to renumber the play.
    _ = ask(edit desk, "REMOVE 2", "ERR busy")

    // The path has the first skip, each jump to 1.1, the blank, the return from it and the end.
    report = ask(edit desk, "REPORT", "OK performance {nights}")
    if report.count(line => line.starts_with("PATH")) != cues_per_night / 2 + 4 {
      panic("the last night's record isn't whole")
    }
  })
}
