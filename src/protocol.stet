// Parses a line into a request.
import ./captions { of_passage, words_read }
import ./matching
import ./play { Position, Speech }
import ./rejection { Rejection }
import ./script
import ./search { Heard }
import ./stage { Direction }
import ./wording { are_words, passages_in, words_in }

// A query only reads, and a command changes what's saved.
pub type Request = query(Query) | command(Command)

pub type Query = list(speech: Int?) | status | find(Heard) | report(performance: Int?)
pub type Command = prepare(Edit) | start | cue(Direction) | end

pub type Edit = add(Speech) | insert(Int, Speech) | replace(Int, Speech) | remove(Int)

// Returns the token of a connection's first line, which has to be `LOGIN token`.
pub fn parse_login(line: [u8]) -> Str? {
  (verb, token) = first_word(try line.utf8())
  if verb.equals_no_case_ascii("LOGIN") { token } else { none }
}

// WATCH isn't a request with a reply. It turns the connection into a screen for good.
pub fn is_watch(line: [u8]) -> Bool { line.trim().equals_no_case_ascii("WATCH") }

pub fn parse(line: [u8]) -> Request {
  text = line.utf8() else fail Rejection.text

  // A control character could forge a line of a reply, or garble the screen.
  for c in text.chars {
    if c != '\t' and c.is_unsafe_to_print() { fail Rejection.text }
  }

  (verb, rest) = first_word(text)
  parse_request(verb.upper_ascii(), rest)
}

fn parse_request(verb: Str, rest: Str) -> Request {
  // Whatever words follow FIND, they're never taken for a command.
  claim if succeeds and verb == "FIND" { result is :query(_) }

  match verb {
    "ADD" => :command(:prepare(:add(parse_speech(rest))))
    "INSERT" => {
      (number, speech) = first_word(rest)
      :command(:prepare(:insert(parse_number(number), parse_speech(speech))))
    }
    "REPLACE" => {
      (number, speech) = first_word(rest)
      :command(:prepare(:replace(parse_number(number), parse_speech(speech))))
    }
    "REMOVE" => :command(:prepare(:remove(parse_number(rest))))
    "LIST" => :query(:list(parse_optional_number(rest)))
    "GO" => :command(:cue(:go(parse_position(rest))))
    "FIND" => :query(:find(Heard.of(matching.keys(rest)) else fail Rejection.words))
    "REPORT" => :query(:report(parse_optional_number(rest)))
    other => {
      request = without_arguments(other) else fail Rejection.unknown
      if not rest.is_empty() { fail Rejection.args }
      request
    }
  }
}

table without_arguments(verb: Str) -> Request? {
  "START"  => :command(:start)
  "NEXT"   => :command(:cue(:next))
  "BACK"   => :command(:cue(:back))
  "BLANK"  => :command(:cue(:blank))
  "END"    => :command(:end)
  "STATUS" => :query(:status)
  else     => none
}

// Returns the first word and the rest, without the spaces around them.
fn first_word(text: Str) -> (Str, Str) {
  trimmed = text.trim()
  word = trimmed.words().first() else ""
  (word, trimmed.trim_prefix(word).trim())
}

fn parse_number(text: Str) -> Int { text.parse_digits(10) else fail Rejection.args }

fn parse_optional_number(text: Str) -> Int? {
  if text.is_empty() { none } else { parse_number(text) }
}

// A speech's number alone stands for its first caption.
fn parse_position(text: Str) -> Position {
  (speech, caption) = text.cut('.')
  Position { speech: parse_number(speech), caption: parse_number(caption else "1") }
}

fn parse_speech(text: Str) -> Speech {
  // The audience reads just the words that were typed after the bar, in order. Each caption is of
  // one passage, whose captions have just the words that were typed between its two pauses.
  claim if succeeds {
    text.bytes.parts('|') is [_, meant]
      and words_read(result.captions) == passages_in(meant).flat_map(words => words)
      and every caption in result.captions { caption.passage < passages_in(meant).size }
      and every i, words in passages_in(meant) {
        words_read(of_passage(result.captions, i)) == words
      }
  }

  // On the screen, each caption has a word, and no more than 60 characters.
  claim if succeeds {
    every caption in result.captions {
      words_in(caption.shown()).size > 0 and utf8_chars(caption.shown()).size <= 60
    }
  }

  passages = script.parse_speech(text)
  divided = captions.divide(passages)
  proof captions.read_as_written(divided)
  proof script.decodes_in_order(passages)
  prove every i, passage in passages {
    words_read(of_passage(divided, i)) == wording.decoded(passage.translation)
  } by {
    captions.read_as_written(of_passage(divided, i))
  }

  Speech { captions: divided }
}
