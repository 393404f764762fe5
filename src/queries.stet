// Answers the requests that only read.
import ./protocol { Query }
import ./replies
import ./search
import ./state { State }

// Returns the reply.
pub fn run(state: State, query: Query) -> Text {
  match query {
    :status => replies.status(state.stage, state.play)
    :find(heard) => {
      place = state.stage.place()
      replies.matches(search.find(state.play, heard, place), state.play, place)
    }
    :list(none) => replies.whole_play(state.play)
    :list(some(number)) => replies.one_speech(number, state.play.speech(number))
  }
}
