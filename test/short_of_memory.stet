// Sends every kind of request as the built server's memory fills up. Each has to get a reply, and
// the play has to be as that reply says.
import server/listener
import ./client { ask, send }

const filler = "{"a//".repeat(1_000)}|{"a//".repeat(1_000)}"

// The longest line, with the most captions, takes the most memory to read.
const longest = "{"a//".repeat(10_900)}|{"a//".repeat(10_900)}"

fn ending_of(edit desk: listener.Connection, request: Str) -> Text {
  lines = send(edit desk, request)
  lines[lines.size - 1]
}

// Returns false if the request was refused for lack of room.
fn is_done(ending: Str) -> Bool {
  if ending.starts_with("ERR busy") or ending.starts_with("ERR unsaved") { return false }
  if not ending.starts_with("OK") { panic("wrong reply") }
  true
}

// `growth` is how many speeches the request adds.
fn edit_play(edit desk: listener.Connection, edit speeches: Int, request: Str, growth: Int) {
  ending = ending_of(edit desk, request)
  if ending.starts_with("ERR unsure") {
    // It was stopped while the store was saving it, so look, as the operator would.
    has_more = ending_of(edit desk, "LIST {max(speeches, speeches + growth)}").starts_with("OK")
    if has_more == (growth > 0) { speeches += growth }
  } else if is_done(ending) {
    speeches += growth
  }

  _ = ask(edit desk, "LIST {speeches + 1}", "ERR missing")
  _ = ask(edit desk, "LIST {speeches}", "OK speech")
}

fn try_everything(edit desk: listener.Connection, edit speeches: Int) {
  edit_play(edit desk, edit speeches, "INSERT 1 {filler}", 1)
  edit_play(edit desk, edit speeches, "REMOVE 1", -1)
  edit_play(edit desk, edit speeches, "REPLACE 1 {longest}", 0)
  edit_play(edit desk, edit speeches, "BREAK 1.1 1", 0)
  edit_play(edit desk, edit speeches, "REPLACE 1 {filler}", 0)
  if is_done(ending_of(edit desk, "START")) {
    for request in ["NEXT", "GO 2", "BACK", "BLANK", "END"] { _ = ask(edit desk, request, "OK") }
  }

  for request in ["LIST", "FIND a", "HEAR a", "REPORT"] {
    _ = is_done(ending_of(edit desk, request))
  }

  _ = ask(edit desk, "STATUS", "OK preparing")
}

fn main() {
  client.with_server("48M", desk => {
    var speeches = 0
    while is_done(ending_of(edit desk, "ADD {filler}")) {
      speeches += 1
      if speeches % 10 == 0 { try_everything(edit desk, edit speeches) }
    }

    try_everything(edit desk, edit speeches)
  })
}
