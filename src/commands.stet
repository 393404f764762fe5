// Carries out the requests that write. Each edits a draft of the State, which is discarded if the
// request is refused.
import ./play { Play }
import ./protocol { Command, Edit }
import ./replies
import ./state { State }

// Returns the reply.
pub fn run(edit state: State, command: Command) -> Text {
  match command {
    :prepare(change) => prepare(edit state.play, change)
  }
}

fn prepare(edit play: Play, change: Edit) -> Text {
  match change {
    :add(speech) => prepare(edit play, :insert(play.speeches.size() + 1, speech))
    :insert(number, speech) => {
      play.insert(number, speech)
      replies.one_speech(number, speech)
    }
    :replace(number, speech) => {
      play.replace(number, speech)
      replies.one_speech(number, speech)
    }
    :remove(number) => {
      play.remove(number)
      "OK\n"
    }
  }
}
