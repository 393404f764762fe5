// Finds where in the play some words that were just heard may be.
import ./matching { Scanner }
import ./play { Play, Position }
import ./ranking { Match }

// The keys of a few words, as `matching.keys` gives them.
pub type Heard = List<Text> where 1 <= it.size <= 20

// A common word matches most of the play. So that a search works when memory is short, all but the
// best matches are dropped whenever there are this many.
const max_kept = 1_000

// The operator may type what they heard, or what it means, so both languages are searched.
pub fn find(play: Play, heard: Heard, place: Position?) -> List<Match> {
  var original = Scanner(heard), translation = Scanner(heard), matches = List<Match>()
  for row in play.speeches.all() {
    for index, caption in row.value().captions {
      position = Position { speech: row.key(), caption: index + 1 }
      score =
        max(original.score_next(caption.original.join(" ")), translation.score_next(caption.text()))
      if score > 0 { matches.push(Match { position, score }) }
      if matches.size >= max_kept { matches = ranking.rank(matches, place) }
    }
  }

  ranking.rank(matches, place)
}
