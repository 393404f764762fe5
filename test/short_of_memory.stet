// Sends every kind of request as the built server's memory fills up. Each has to get a reply, and
// to have been carried out just if that was OK.
import server/listener
import ./client { ask, send }

const filler = "{"a//".repeat(1_000)}|{"a//".repeat(1_000)}"

// The longest line, with the most captions, takes the most memory to read.
const longest = "{"a//".repeat(10_900)}|{"a//".repeat(10_900)}"

// Returns false if the request was refused for lack of room.
fn is_done(edit desk: listener.Connection, request: Str) -> Bool {
  lines = send(edit desk, request)
  ending = lines[lines.size - 1]
  if ending.starts_with("ERR busy") or ending.starts_with("ERR unsaved") { return false }
  if not ending.starts_with("OK") { panic("wrong reply") }
  true
}

// `growth` is how many speeches the request adds.
fn edit_play(edit desk: listener.Connection, edit speeches: Int, request: Str, growth: Int) {
  if is_done(edit desk, request) { speeches += growth }
  _ = ask(edit desk, "LIST {speeches + 1}", "ERR missing")
  _ = ask(edit desk, "LIST {speeches}", "OK speech")
}

fn try_everything(edit desk: listener.Connection, edit speeches: Int) {
  edit_play(edit desk, edit speeches, "INSERT 1 {filler}", 1)
  edit_play(edit desk, edit speeches, "REMOVE 1", -1)
  edit_play(edit desk, edit speeches, "REPLACE 1 {longest}", 0)
  edit_play(edit desk, edit speeches, "REPLACE 1 {filler}", 0)
  if is_done(edit desk, "START") {
    for request in ["NEXT", "GO 2", "BACK", "BLANK", "END"] { _ = ask(edit desk, request, "OK") }
  }

  for request in ["LIST", "FIND a", "REPORT"] { _ = is_done(edit desk, request) }
  _ = ask(edit desk, "STATUS", "OK preparing")
}

fn main() {
  client.with_server("48M", desk => {
    var speeches = 0
    while is_done(edit desk, "ADD {filler}") {
      speeches += 1
      if speeches % 10 == 0 { try_everything(edit desk, edit speeches) }
    }

    try_everything(edit desk, edit speeches)
  })
}
