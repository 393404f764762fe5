// Parses a line into a request.
import ./captions
import ./matching
import ./play { Position, Speech }
import ./rejection { Rejection }
import ./script
import ./search { Heard }
import ./stage { Direction }

// A query only reads, and a command changes what's saved.
pub type Request = query(Query) | command(Command)

pub type Query = list(speech: Int?) | status | find(Heard) | report(performance: Int?)
pub type Command = prepare(Edit) | start | cue(Direction) | end

pub type Edit = add(Speech) | insert(Int, Speech) | replace(Int, Speech) | remove(Int)

// Returns the token of a connection's first line, which has to be `LOGIN token`.
pub fn parse_login(line: [u8]) -> Str? {
  (verb, token) = first_word(try line.utf8())
  if verb.equals_no_case_ascii("LOGIN") { token } else { none }
}

// WATCH isn't a request with a reply. It turns the connection into a screen for good.
pub fn is_watch(line: [u8]) -> Bool { line.trim().equals_no_case_ascii("WATCH") }

pub fn parse(line: [u8]) -> Request {
  text = line.utf8() else fail Rejection.text

  // A control character could forge a line of a reply, or garble the screen.
  for c in text.chars {
    if c != '\t' and c.is_unsafe_to_print() { fail Rejection.text }
  }

  (verb, rest) = first_word(text)
  parse_request(verb.upper_ascii(), rest)
}

fn parse_request(verb: Str, rest: Str) -> Request {
  // Whatever words follow FIND, they're never taken for a command.
  claim if succeeds and verb == "FIND" { result is :query(_) }

  match verb {
    "ADD" => :command(:prepare(:add(parse_speech(rest))))
    "INSERT" => {
      (number, speech) = first_word(rest)
      :command(:prepare(:insert(parse_number(number), parse_speech(speech))))
    }
    "REPLACE" => {
      (number, speech) = first_word(rest)
      :command(:prepare(:replace(parse_number(number), parse_speech(speech))))
    }
    "REMOVE" => :command(:prepare(:remove(parse_number(rest))))
    "LIST" => :query(:list(parse_optional_number(rest)))
    "GO" => :command(:cue(:go(parse_position(rest))))
    "FIND" => :query(:find(Heard.of(matching.keys(rest)) else fail Rejection.words))
    "REPORT" => :query(:report(parse_optional_number(rest)))
    other => {
      request = without_arguments(other) else fail Rejection.unknown
      if not rest.is_empty() { fail Rejection.args }
      request
    }
  }
}

table without_arguments(verb: Str) -> Request? {
  "START"  => :command(:start)
  "NEXT"   => :command(:cue(:next))
  "BACK"   => :command(:cue(:back))
  "BLANK"  => :command(:cue(:blank))
  "END"    => :command(:end)
  "STATUS" => :query(:status)
  else     => none
}

// Returns the first word and the rest, without the spaces around them.
fn first_word(text: Str) -> (Str, Str) {
  trimmed = text.trim()
  word = trimmed.words().first() else ""
  (word, trimmed.trim_prefix(word).trim())
}

fn parse_number(text: Str) -> Int { text.parse_digits(10) else fail Rejection.args }

fn parse_optional_number(text: Str) -> Int? {
  if text.is_empty() { none } else { parse_number(text) }
}

// A speech's number alone stands for its first caption.
fn parse_position(text: Str) -> Position {
  (speech, caption) = text.cut('.')
  Position { speech: parse_number(speech), caption: parse_number(caption else "1") }
}

fn parse_speech(text: Str) -> Speech {
  Speech { captions: captions.divide(script.parse_speech(text)) }
}
