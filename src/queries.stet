// Answers the requests that only read.
import ./protocol { Query }
import ./replies
import ./state { State }

// Returns the reply.
pub fn run(state: State, query: Query) -> Text {
  match query {
    :status => replies.status(state.stage, state.play)
    :list(none) => replies.whole_play(state.play)
    :list(some(number)) => replies.one_speech(number, state.play.speech(number))
  }
}
