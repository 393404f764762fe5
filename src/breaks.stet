// Chooses where a caption ends, so that it fits the screen and reads well.
import unicode

// In characters, with a space between words.
pub const max_width = 60

// A caption that's narrower than this tends to flash by, so a break avoids leaving one.
const scrap_width = 16

pub spec fn width_of(words: [Text]) -> Int { words.sum(word => word.char_count() + 1) - 1 }

// Divides words into runs, each of which is one caption's.
pub fn into_runs(words: [Text]) -> List<List<Text>> {
  require every word in words { word.char_count() <= max_width }
  claim result.flat_map(run => run) == words
  claim every run in result { run.size > 0 and width_of(run) <= max_width }

  var runs = List<List<Text>>(), start = 0, width_left = spaced_width(words)
  while start < words.size {
    run = words[start..start + first_run_size(words[start..], width_left)]
    runs.push(run)
    start += run.size
    width_left -= spaced_width(run)
  }

  runs
}

pub fn fits(words: [Text]) -> Bool { spaced_width(words) - 1 <= max_width }

// With a space after each word, so that widths add up.
fn spaced_width(words: [Text]) -> Int { words.sum(word => word.char_count() + 1) }

// The width that shares what's left among the fewest captions. Filling each caption instead would
// often leave the last with a single word.
fn even_width(width_left: Int) -> Int { width_left / width_left.ceil_div(max_width + 1) - 1 }

fn first_run_size(words: [Text], width_left: Int) -> Size {
  require words.size > 0 and words[0].char_count() <= max_width
  claim 1 <= result <= words.size and width_of(words[..result]) <= max_width

  var best_size = 1, best_cost = Int.max_value(), width = -1, boundary = Boundary.word
  for at, word in words {
    invariant width == width_of(words[..at]) and width <= max_width

    width += word.char_count() + 1
    if width > max_width { return best_size }

    // A lone » closes whatever the word before it ended.
    if visible(word) != "»" { boundary = boundary_after(word) }

    // If every break that fits would part a mark from its word, the latest wins.
    is_tied = words.get(at + 1) is some(next) and stay_together(word, next)
    cost = if is_tied { Int.max_value() } else { cost_of_break(boundary, width, width_left) }
    if cost <= best_cost {
      best_size = at + 1
      best_cost = cost
    }
  }

  words.size
}

// French sets these marks off with a space.
fn stay_together(word: Text, next: Text) -> Bool {
  (visible(word) == "«" or visible(next) is "»" | "!" | "?" | ";" | "\u{37e}" | ":")
    and fits([word, next])
}

fn visible(word: Str) -> Str { unicode.trim_where(word, c => is_blank(c)) }

// A space, or a character that only says how the ones beside it are joined.
pub fn is_blank(c: Char) -> Bool {
  c.is_space() or c is '\u{ad}' | '\u{200b}'..='\u{200d}' | '\u{2060}' | '\u{feff}'
}

// How badly it reads to end a caption of this width at this boundary. `width_left` includes it.
fn cost_of_break(boundary: Boundary, width: Int, width_left: Int) -> Int {
  leaves_scrap = min(width, width_left - width) < scrap_width
  counts_as: Boundary = if leaves_scrap { :word } else { boundary }
  (width - even_width(width_left)).pow(2) + counts_as.cost
}

// A cost is weighed against the square of the distance from an even width, so punctuation wins
// from some 30 characters away.
table Boundary | cost: Int {
  sentence     | 0
  clause       | 200
  word         | 1_000
}

// Arabic's marks are written as numbers, since they'd turn the line around in an editor.
fn boundary_after(word: Str) -> Boundary {
  unquoted = unicode.trim_where(word, c => is_quotation_mark(c) or c is ')' | ']' or c.is_space())
  match unquoted.char_list().last() {
    some('.' | '!' | '?' | '…' | ';' | '\u{37e}') => :sentence  // A Greek question ends with ;.
    some('\u{61f}' | '\u{61b}' | '\u{6d4}' | '।' | '॥' | '。' | '！' | '？') => :sentence
    some(',' | ':' | '—' | '–' | '·' | '\u{387}' | '\u{60c}' | '，' | '、') => :clause
    else => :word
  }
}

// Facing either way, since a mark that opens a quotation in one language closes it in another.
fn is_quotation_mark(c: Char) -> Bool {
  c is '"' | '\'' | '«' | '»' | '‘'..='\u{201f}' | '‹' | '›' | '⹂' | '\u{ff02}' | '\u{ff07}'
    or c is '「'..='』' | '\u{301d}'..='\u{301f}' | '﹁'..='﹄' | '｢' | '｣'
}
