// Carries out the requests that write. Each edits a draft of the State, which is discarded if the
// request is refused.
import ./protocol { Command }
import ./replies
import ./state { State }

// Returns the reply.
pub fn run(edit state: State, command: Command) -> Text {
  match command {
    :add(speech) => {
      number = state.play.add(speech)
      "{replies.caption_lines(number, speech)}OK speech {number}\n"
    }
  }
}
