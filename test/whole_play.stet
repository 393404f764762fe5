// Sends 500 speeches to the built server in one write, and checks on them from another connection.
// A scene can't close just its sending side, or fill the system's own buffers.
import tasks
import server/listener
import ./client { ask }

const speech = "ADD πολλὰ τὰ δεινὰ κοὐδὲν ἀνθρώπου δεινότερον πέλει | Many are the wonders.\n"

fn check_after_close(edit desk: listener.Connection) {
  client.with_operator(sender => sender.send(speech.repeat(500)))
  listed = ask(edit desk, "LIST", "OK speeches")
  _ = tasks.sleep(1s)
  if ask(edit desk, "LIST", "OK speeches") != listed { panic("the first LIST wasn't final") }
}

fn check_beside_reader(edit desk: listener.Connection) {
  client.with_operator(sender => {
    sender.send(speech.repeat(500))
    Net.shutdown(sender.socket)
    _ = ask(edit desk, "LIST", "OK speeches 500")
    for number in 1..=500 {
      _ = sender.read_line(1_000)
      if sender.read_line(1_000) != "OK speech {number}" { panic("a speech wasn't confirmed") }
    }
  })
}

fn main() {
  client.with_server(none, desk => check_after_close(edit desk))
  client.with_server(none, desk => check_beside_reader(edit desk), folder: "half-closed")
}
