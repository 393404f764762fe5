// Chooses where a caption ends, so that it fits the screen and reads well.
import unicode
import ./blanks

// In characters, with a space between words.
pub const max_width = 60

// A caption that's narrower than this tends to flash by, so a break avoids leaving one.
const scrap_width = 16

pub spec fn width_of(words: [Text]) -> Int { words.sum(word => word.char_count() + 1) - 1 }

// Divides words into runs, each of which is one caption's.
pub fn into_runs(words: [Text]) -> List<List<Text>> {
  require every word in words { word.char_count() <= max_width }
  claim result.flat_map(run => run) == words
  claim every run in result { run.size > 0 and width_of(run) <= max_width }

  var runs = List<List<Text>>(), start = 0, width_left = spaced_width(words)
  while start < words.size {
    run = words[start..start + first_run_size(words[start..], width_left)]
    runs.push(run)
    start += run.size
    width_left -= spaced_width(run)
  }

  runs
}

pub fn fits(words: [Text]) -> Bool { spaced_width(words) - 1 <= max_width }

// With a space after each word, so that widths add up.
fn spaced_width(words: [Text]) -> Int { words.sum(word => word.char_count() + 1) }

// The width that shares what's left among the fewest captions. Filling each caption instead would
// often leave the last with a single word.
fn even_width(width_left: Int) -> Int { width_left / width_left.ceil_div(max_width + 1) - 1 }

fn first_run_size(words: [Text], width_left: Int) -> Size {
  require words.size > 0 and words[0].char_count() <= max_width
  claim 1 <= result <= words.size and width_of(words[..result]) <= max_width

  most = most_that_fit(words)
  if most == words.size { return most }

  // If every break that fits would part a mark from its word, the caption takes all that it can.
  cheapest_break(words, most, width_left) else most
}

fn most_that_fit(words: [Text]) -> Size {
  require words.size > 0 and words[0].char_count() <= max_width
  claim 1 <= result <= words.size
  claim every size in 1..=result { width_of(words[..size]) <= max_width }

  var width = -1
  for at, word in words {
    invariant width == width_of(words[..at])

    width += word.char_count() + 1
    if width > max_width { return at }
  }

  words.size
}

// ## Weighing the breaks

// Returns how many words come before the best break that's allowed, or before the later of two that
// are as good. That's no more than `most`.
fn cheapest_break(words: [Text], most: Size, width_left: Int) -> Size? {
  require most < words.size
  claim if result is some(size) { 1 <= size <= most }

  var best: Break? = none, width = -1, boundary = Boundary.word
  for at, word in words[..most] {
    width += word.char_count() + 1
    boundary = boundary_after(word, boundary)
    if stay_together(word, words[at + 1]) { continue }

    cost = cost_of_break(boundary, width, width_left)
    if best is some(so_far) and so_far.cost < cost { continue }
    best = Break { size: at + 1, cost }
  }

  best?.size
}

data Break { size: Size, cost: Int }

// How badly it reads to end a caption of this width at this boundary. `width_left` includes it.
fn cost_of_break(boundary: Boundary, width: Int, width_left: Int) -> Int {
  leaves_scrap = min(width, width_left - width) < scrap_width
  counts_as: Boundary = if leaves_scrap { :word } else { boundary }
  (width - even_width(width_left)).pow(2) + counts_as.cost
}

// A cost is weighed against the square of the distance from an even width, so punctuation wins
// from some 30 characters away.
table Boundary | cost: Int {
  sentence     | 0
  clause       | 200
  word         | 1_000
}

// `previous` is the boundary before the word. A lone » closes whatever the word before it ended.
fn boundary_after(word: Str, previous: Boundary) -> Boundary {
  if lone_mark(word) is some(:closing_quote) { previous } else { boundary_made_by(word) }
}

// This looks past spaces but, unlike `lone_mark`, not past an invisible character. So a full stop
// with a zero-width space after it ends no sentence.
//
// Arabic's marks are written as numbers, since they'd turn the line around in an editor.
fn boundary_made_by(word: Str) -> Boundary {
  unquoted = unicode.trim_where(word, c => is_quotation_mark(c) or c is ')' | ']' or c.is_space())
  match unquoted.char_list().last() {
    some('.' | '!' | '?' | '…' | ';' | '\u{37e}') => :sentence  // A Greek question ends with ;.
    some('\u{61f}' | '\u{61b}' | '\u{6d4}' | '।' | '॥' | '。' | '！' | '？') => :sentence
    some(',' | ':' | '—' | '–' | '·' | '\u{387}' | '\u{60c}' | '，' | '、') => :clause
    else => :word
  }
}

// Facing either way, since a mark that opens a quotation in one language closes it in another.
fn is_quotation_mark(c: Char) -> Bool {
  c is '"' | '\'' | '«' | '»' | '‘'..='\u{201f}' | '‹' | '›' | '⹂' | '\u{ff02}' | '\u{ff07}'
    or c is '「'..='』' | '\u{301d}'..='\u{301f}' | '﹁'..='﹄' | '｢' | '｣'
}

// ## Marks that stand alone

// French sets these off with a space, which makes each a word of its own.
type LoneMark = opening_quote | closing_quote | stop

// A mark is still lone with no-break spaces or invisible characters on it.
fn lone_mark(word: Str) -> LoneMark? {
  match blanks.trim(word) {
    "«" => :opening_quote
    "»" => :closing_quote
    "!" | "?" | ";" | "\u{37e}" | ":" => :stop
    else => none
  }
}

// Whether a break between these two would part a mark from its word, when they could fit together.
fn stay_together(word: Text, next: Text) -> Bool {
  is_tied =
    lone_mark(word) is some(:opening_quote) or lone_mark(next) is some(:closing_quote | :stop)
  is_tied and fits([word, next])
}
