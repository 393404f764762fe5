// Sends every kind of request as the built server's memory fills up. Each has to get a reply, and
// the play has to be as that reply says.
import server/listener
import ./client { ask, ending_of, filler, is_done }

// The longest line, with the most captions, takes the most memory to read.
const longest = "{"a//".repeat(10_900)}|{"a//".repeat(10_900)}"

// How a request is refused for lack of room.
const no_room: [Str] = ["ERR busy", "ERR unsaved"]

// `growth` is how many speeches the request adds.
fn edit_play(edit desk: listener.Connection, edit speeches: Int, request: Str, growth: Int) {
  ending = ending_of(edit desk, request)
  if ending.starts_with("ERR unsure") {
    // It was stopped while the store was saving it, so look, as the operator would.
    has_more = ending_of(edit desk, "LIST {max(speeches, speeches + growth)}").starts_with("OK")
    if has_more == (growth > 0) { speeches += growth }
  } else if is_done(ending, no_room) {
    speeches += growth
  }

  _ = ask(edit desk, "LIST {speeches + 1}", "ERR missing")
  _ = ask(edit desk, "LIST {speeches}", "OK speech")
}

fn try_everything(edit desk: listener.Connection, edit speeches: Int) {
  edit_play(edit desk, edit speeches, "INSERT 1 {filler}", 1)
  edit_play(edit desk, edit speeches, "REMOVE 1", -1)
  edit_play(edit desk, edit speeches, "REPLACE 1 {longest}", 0)
  edit_play(edit desk, edit speeches, "BREAK 1.1 1", 0)
  edit_play(edit desk, edit speeches, "REPLACE 1 {filler}", 0)
  if is_done(ending_of(edit desk, "START"), no_room) {
    for request in ["NEXT", "GO 2", "BACK", "BLANK", "END"] { _ = ask(edit desk, request, "OK") }
  }

  for request in ["LIST", "FIND a", "HEAR a", "REPORT"] {
    _ = is_done(ending_of(edit desk, request), no_room)
  }

  _ = ask(edit desk, "STATUS", "OK preparing")
}

fn main() {
  client.with_server("48M", desk => {
    var speeches = 0
    while is_done(ending_of(edit desk, "ADD {filler}"), no_room) {
      speeches += 1
      if speeches % 10 == 0 { try_everything(edit desk, edit speeches) }
    }

    try_everything(edit desk, edit speeches)
  })
}
