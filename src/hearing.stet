// Scores how well the sounds that the operator heard match a stretch of the original.
import ./sounds { Sound }

// A caption that scores less isn't a match.
const min_score = 70

// Reads the original from its start, and lines the heard sounds up with it (an edit distance to the
// best stretch, as in Sellers's algorithm). A stretch may run across captions and speeches.
//
// A match's points are the number of sounds that were heard, less its slips. So an unchanged sound
// earns one, an added one costs one, and a changed or dropped one earns none.
pub type Listener {
  pub readonly heard: List<Sound>,
  // `carried[i]` is the most points that the first i heard sounds get for a stretch that ends here.
  carried: List<Int>,
  latest: Sound? = none,
  pub readonly played: ProofOnly<List<Sound>> = proof_only([]),  // all the sounds read so far
} where heard.size > 0 and carried.size == heard.size + 1
  claim @latest == @played.last()
  claim has_full_points_if_exact(@carried, @heard, @played)

pub fn Listener.new(heard: [Sound]) -> Listener {
  require heard.size > 0

  Listener { heard, carried: List.filled(heard.size + 1, 0) }
}

// Reads the next caption, and returns the score of the best match that ends in it, or 0 if it has
// none that's good enough.
pub fn Listener.score_next(edit self, caption: Str) -> Int {
  claim @heard == old @heard
  claim @played == old @played + sounds.of_text(caption, (old @played).last())
  claim (result == 100) == ends_after(@heard, @played, (old @played).size)
  claim result == 0 or 70 <= result <= 100

  spoken = sounds.of_text(caption, @latest)
  var best = 0
  for sound in spoken {
    invariant 0 <= best <= @heard.size

    best = max(best, @read(sound))
  }

  score = 100 * best / @heard.size
  if score >= min_score { score } else { 0 }
}

// Moves past one sound of the play, and returns the points of the best match that ends on it
// unchanged.
fn Listener.read(edit self, sound: Sound) -> Int {
  claim @heard == old @heard and @played == old @played + [sound]
  claim 0 <= result <= @heard.size
  claim (result == @heard.size) == ends_with(@played, @heard)

  var best = 0, before_this_sound = 0
  for i, typed in @heard {
    invariant 0 <= best <= i and before_this_sound == (old @carried)[i]

    // The first i sounds get full points just when they end on this one.
    invariant (best == i) == ends_with(@played + [sound], @heard[..i])

    if typed == sound { best = max(best, before_this_sound + 1) }

    if_changed = before_this_sound
    before_this_sound = @carried[i + 1]
    @carried[i + 1] = max(best, max(if_changed, before_this_sound - 1))
  }

  @latest = sound
  @played = proof_only(@played + [sound])
  best
}

// ## Exact matches

// Whether the heard sounds come in a row among those played, and end after the first `count`.
pub spec fn ends_after(heard: [Sound], played: [Sound], count: Int) -> Bool {
  any end in count + 1..=played.size { end >= 0 and ends_with(played[..end], heard) }
}

spec fn ends_with(played: [Sound], heard: [Sound]) -> Bool {
  heard.size <= played.size and played[played.size - heard.size..] == heard
}

spec fn has_full_points_if_exact(carried: [Int], heard: [Sound], played: [Sound]) -> Bool {
  carried.size == heard.size + 1 and every i in 0..=heard.size {
    0 <= carried[i] <= i and (carried[i] == i) == ends_with(played, heard[..i])
  }
}
