// Answers the requests that only read.
import ./protocol { Query }
import ./rejection { Rejection }
import ./replies
import ./search
import ./state { State }

// Returns the reply.
pub fn run(state: State, query: Query) -> Text {
  match query {
    :status => replies.status(state.stage, state.play)
    :find(heard) => {
      place = state.stage.place()
      replies.matches(search.find(state.play, heard, place), state.play, place)
    }
    :report(asked) => {
      number = asked else state.stage.performances.size()
      performance = state.stage.performances.get(number) else fail Rejection.missing
      replies.performance_report(number, performance, state.stage.cues.all().under(number).values())
    }
    :list(none) => replies.whole_play(state.play)
    :list(some(number)) => replies.one_speech(number, state.play.speech(number))
  }
}
