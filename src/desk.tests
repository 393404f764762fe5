// An operator's desk for tests, which runs lines against a State with no network or disk.
import ./commands
import ./protocol
import ./queries
import ./state { State }

pub data Desk { state: State = State {}, now: Moment = Moment.epoch() }

pub fn Desk.new(speeches: [Str]) -> Desk {
  var desk = Desk {}
  for speech in speeches { expect desk.send("ADD {speech}").starts_with("CAPTION") }
  desk
}

// Returns the reply, or just "ERR word" for a refusal.
pub fn Desk.send(edit self, line: Str) -> Text {
  reply = @carry_out(protocol.parse(line)) catch reason { return "ERR {reason.word()}" }
  reply.trim_end()
}

fn Desk.carry_out(edit self, request: protocol.Request) -> Text {
  match request {
    :query(query) => queries.run(@state, query)
    :command(command) => commands.run(edit @state, command, @now)
  }
}
