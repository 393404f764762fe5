// Parses a line into a request.
import ./captions { of_passage, words_read }
import ./letters
import ./matching { Words }
import ./play { Position, Speech }
import ./rejection { Rejection }
import ./script
import ./search { Heard, Sounds }
import ./sounds
import ./stage { Direction }
import ./wording { passages_in, words_in }

// A speech is one line, and the longest choral odes take about 25 KB with their translation.
pub const max_line_size = 64 << 10

// A query only reads, and a command changes what's saved.
pub type Request = query(Query) | command(Command)

pub type Query = list(speech: Int?) | status | search(Heard) | report(performance: Int?)
pub type Command = prepare(Edit) | start | cue(Direction) | end

pub type Edit =
  | add(Speech)
  | insert(Int, Speech)
  | replace(Int, Speech)
  | remove(Int)
  | move_break(Position, count: Int)

// Returns the token of a connection's first line, which has to be `LOGIN token`.
pub fn parse_login(line: [u8]) -> Str? {
  (verb, token) = first_word(try line.utf8())
  if verb.equals_no_case_ascii("LOGIN") { token } else { none }
}

// ## Sorting a line

// What a connection can tell of a line without parsing it. Another connection's check waits for a
// line that may be a command, and any first word but a query's is taken for one.
pub table Kind | may_be_command: Bool {
  blank        | false
  not_text     | false
  check        | false  // An operator who got no reply sends one before sending a command again.
  search       | false
  command      | true
  watch        | true  // This has no reply. It turns the connection into a screen for good.
  unknown      | true
}

table Verb   | spelling: Str | kind: Kind {
  add        | "ADD"         | :command
  insert     | "INSERT"      | :command
  replace    | "REPLACE"     | :command
  remove     | "REMOVE"      | :command
  move_break | "BREAK"       | :command
  start      | "START"       | :command
  next       | "NEXT"        | :command
  back       | "BACK"        | :command
  go         | "GO"          | :command
  blank      | "BLANK"       | :command
  end        | "END"         | :command
  find       | "FIND"        | :search
  hear       | "HEAR"        | :search
  status     | "STATUS"      | :check
  list       | "LIST"        | :check
  report     | "REPORT"      | :check
  watch      | "WATCH"       | :watch
}

fn verb_spelled(word: Str) -> Verb? {
  // So what `parse_request` claims of the two searches holds of the words that are typed for them.
  claim (result is some(:find)) == (word.upper_ascii() == "FIND")
  claim (result is some(:hear)) == (word.upper_ascii() == "HEAR")

  spelling = word.upper_ascii()
  Verb.all.first_where(verb => verb.spelling == spelling)
}

pub fn kind_of(line: [u8]) -> Kind {
  (word, rest) = first_word(line.utf8() else return :not_text)
  if word.is_empty() { return :blank }
  verb = verb_spelled(word) else return :unknown
  if verb is :watch and not rest.is_empty() { :unknown } else { verb.kind }
}

// Whether any whole line of this input may be a command.
pub fn may_hold_command(input: [u8]) -> Bool {
  end = input.find_last('\n') else return false
  input[..end].split('\n').any(line => kind_of(line).may_be_command)
}

// ## Parsing a request

pub fn parse(line: [u8]) -> Request {
  // A connection can tell each check and each command before it parses them.
  claim if succeeds {
    (kind_of(line) is :check) == (result is :query(:status | :list(_) | :report(_)))
  }

  claim if succeeds { kind_of(line).may_be_command == (result is :command(_)) }

  // A line that begins with FIND or HEAR, in either case, is a search or is refused.
  claim if succeeds and leading_word(line).upper_ascii() == "FIND" {
    result is :query(:search(:words(_)))
  }

  claim if succeeds and leading_word(line).upper_ascii() == "HEAR" {
    result is :query(:search(:sounds(_)))
  }

  // A speech is read from all of the line after the command, and after its number if it has one.
  claim if succeeds and result is :command(:prepare(change)) {
    match change {
      :add(speech) => is_captioned(speech, after_word(line))
      :insert(_, speech) | :replace(_, speech) => is_captioned(speech, after_word(after_word(line)))
      :remove(_) | :move_break(_, _) => true
    }
  }

  text = line.utf8() else fail Rejection.text

  // A control character could forge a line of a reply, or garble the screen.
  for c in text.chars {
    if c != '\t' and c.is_unsafe_to_print() { fail Rejection.text }
  }

  (word, rest) = first_word(text)
  parse_request(verb_spelled(word) else fail Rejection.unknown, rest)
}

fn parse_request(verb: Verb, rest: Str) -> Request {
  // Whatever words follow FIND, they're taken for a search by words.
  claim if succeeds and verb is :find { result is :query(:search(:words(_))) }

  // HEAR keeps nothing of a spelling but its sounds, so its reply can depend on nothing else.
  claim if verb is :hear {
    if 1 <= sounds.of_text(rest).size <= 100 {
      succeeds and result is :query(:search(:sounds(typed))) and typed == sounds.of_text(rest)
    } else {
      fails Rejection.sounds
    }
  }

  match verb {
    :add => :command(:prepare(:add(parse_speech(rest))))
    :insert => {
      (number, speech) = first_word(rest)
      :command(:prepare(:insert(parse_number(number), parse_speech(speech))))
    }
    :replace => {
      (number, speech) = first_word(rest)
      :command(:prepare(:replace(parse_number(number), parse_speech(speech))))
    }
    :remove => :command(:prepare(:remove(parse_number(rest))))
    :move_break => {
      (position, count) = first_word(rest)
      :command(:prepare(:move_break(parse_position(position), parse_count(count))))
    }
    :start => without_arguments(:command(:start), rest)
    :next => without_arguments(:command(:cue(:next)), rest)
    :back => without_arguments(:command(:cue(:back)), rest)
    :go => :command(:cue(:go(parse_position(rest))))
    :blank => without_arguments(:command(:cue(:blank)), rest)
    :end => without_arguments(:command(:end), rest)
    :find => :query(:search(:words(Words.of(letters.words(rest)) else fail Rejection.words)))
    :hear => :query(:search(:sounds(Sounds.of(sounds.of_text(rest)) else fail Rejection.sounds)))
    :status => without_arguments(:query(:status), rest)
    :list => :query(:list(parse_optional_number(rest)))
    :report => :query(:report(parse_optional_number(rest)))
    :watch => fail Rejection.unknown  // Alone it isn't a request, and with more it's a slip.
  }
}

fn without_arguments(take request: Request, rest: Str) -> Request {
  if not rest.is_empty() { fail Rejection.args }
  request
}

// Returns the first word and the rest, without the spaces around them.
fn first_word(text: Str) -> (Str, Str) {
  claim result.0 == leading_word(text) and result.1 == after_word(text)

  trimmed = text.trim()
  word = trimmed.words().first() else ""
  (word, trimmed.trim_prefix(word).trim())
}

spec fn leading_word(line: [u8]) -> [u8] {
  claim result.size <= line.trim().size

  trimmed = line.trim()
  trimmed[..trimmed.find_where(byte => byte is ' ' | '\t' | '\n' | '\r' | 12) else trimmed.size]
}

spec fn after_word(line: [u8]) -> [u8] { line.trim()[leading_word(line).size..].trim() }

fn parse_number(text: Str) -> Int { text.parse_digits(10) else fail Rejection.args }

fn parse_optional_number(text: Str) -> Int? {
  if text.is_empty() { none } else { parse_number(text) }
}

// However many digits a count has, it's still a number, and is refused later as too many words.
fn parse_count(text: Str) -> Int { text.bytes.parse_size_clamped() else fail Rejection.args }

// A speech's number alone stands for its first caption.
fn parse_position(text: Str) -> Position {
  (speech, caption) = text.cut('.')
  Position { speech: parse_number(speech), caption: parse_number(caption else "1") }
}

// Whether a speech's captions are right for the text that the operator typed.
spec fn is_captioned(speech: Speech, typed: [u8]) -> Bool {
  [_, translation] = typed.parts('|') else return false
  passages = passages_in(translation)

  // The audience reads just the translation's words, in order.
  has_words = words_read(speech.captions) == passages.flat_map(words => words)

  // Each caption belongs to one passage, whose captions have just the words between its pauses.
  stops_at_pauses = every caption in speech.captions { caption.passage < passages.size }
    and every i, words in passages { words_read(of_passage(speech.captions, i)) == words }

  fits_screen = every caption in speech.captions {
    words_in(caption.shown()).size > 0 and utf8_chars(caption.shown()).size <= 60
  }

  has_words and stops_at_pauses and fits_screen
}

fn parse_speech(text: Str) -> Speech {
  claim if succeeds { is_captioned(result, text) }

  passages = script.parse_speech(text)
  divided = captions.divide(passages)
  proof captions.read_as_written(divided)
  proof script.decodes_in_order(passages)
  prove every i, passage in passages {
    words_read(of_passage(divided, i)) == wording.decoded(passage.translation)
  } by {
    captions.read_as_written(of_passage(divided, i))
  }

  Speech { captions: divided }
}
