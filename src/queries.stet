// Answers the requests that only read.
import ./protocol { Query }
import ./rejection { Rejection }
import ./replies
import ./search
import ./state { State }

// Returns the reply.
pub fn run(state: State, query: Query) -> Text {
  // The reply to a search lists the whole play's best matches, as seen from the stage's place.
  claim if succeeds and state.is_valid() and query is :search(heard) {
    any replies.matches(offers, _, place) returned reply {
      result == reply
        and place == state.stage.place()
        and search.are_best(offers, state.play, heard, place)
    }
  }

  // A report is made from the whole record of the performance that was asked for.
  claim before replies.performance_report(number, performance, cues) {
    query is :report(asked)
      and number == (asked else state.stage.performances.size())
      and state.stage.performances.row(number) == performance
      and if state.is_valid() {
        every i: Int { cues.get(i) == state.stage.cues.row((number, i)) }
      }
  }

  match query {
    :status => replies.status(state.stage, state.play)
    :search(heard) => {
      place = state.stage.place()
      replies.matches(search.find(state.play, heard, place), state.play, place)
    }
    :report(asked) => {
      number = asked else state.stage.performances.size()
      performance = state.stage.performances.get(number) else fail Rejection.missing
      replies.performance_report(number, performance, state.stage.cues_of(number))
    }
    :list(none) => replies.whole_play(state.play)
    :list(some(number)) => replies.one_speech(number, state.play.speech(number))
  }
}
