// Finds where in the play some words that were just heard may be.
import ./matching { Scanner }
import ./play { Play, Position }
import ./ranking { Match }

// The keys of a few words, as `matching.keys` gives them.
pub type Heard = List<Text> where 1 <= it.size <= 20

// The operator may type what they heard, or what it means, so both languages are searched.
pub fn find(play: Play, heard: Heard, place: Position?) -> List<Match> {
  var original = Scanner(heard), translation = Scanner(heard), matches = List<Match>()
  for row in play.speeches.all() {
    for index, caption in row.value().captions {
      position = Position { speech: row.key(), caption: index + 1 }
      score =
        max(original.score_next(caption.original.join(" ")), translation.score_next(caption.text()))
      if score > 0 { matches.push(Match { position, score }) }
    }
  }

  ranking.rank(matches, place)
}
