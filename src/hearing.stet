// Scores how well the sounds that the operator heard match a stretch of the original.
import ./sounds { Sound }

// A caption that scores less isn't a match.
const min_score = 70

// Reads the original from its start, and lines the heard sounds up with it (an edit distance to the
// best stretch, as in Sellers's algorithm). A stretch may run across captions and speeches.
//
// A match's points are the number of sounds that were heard, less its slips. So an unchanged sound
// earns one, an added one costs one, and a changed or dropped one earns none.
pub type Listener {
  heard: List<Sound>,
  // `carried[i]` is the most points that the first i heard sounds get for a stretch that ends here.
  carried: List<Int>,
  latest: Sound? = none,
} where heard.size > 0 and carried.size == heard.size + 1

pub fn Listener.new(heard: [Sound]) -> Listener {
  require heard.size > 0

  Listener { heard, carried: List.filled(heard.size + 1, 0) }
}

// Reads the next caption, and returns the score of the best match that ends in it, or 0 if it has
// none that's good enough.
pub fn Listener.score_next(edit self, caption: Str) -> Int {
  var best = 0
  for sound in sounds.of_text(caption, @latest) {
    best = max(best, read_sound(sound, @heard, edit @carried))
    @latest = sound
  }

  score = 100 * best / @heard.size
  if score >= min_score { score } else { 0 }
}

// Moves `carried` past one sound of the play, and returns the points of the best match that ends on
// it unchanged.
fn read_sound(sound: Sound, heard: [Sound], edit carried: [Int]) -> Int {
  require carried.size == heard.size + 1

  var best = 0, before_this_sound = 0
  for i, typed in heard {
    if typed == sound { best = max(best, before_this_sound + 1) }

    if_changed = before_this_sound
    before_this_sound = carried[i + 1]
    carried[i + 1] = max(best, max(if_changed, before_this_sound - 1))
  }

  best
}
