// Parses a line into a request.
import ./captions
import ./play { Speech }
import ./rejection { Rejection }
import ./script

// A request that changes what's saved.
pub type Command = add(Speech)

// Returns the token of a connection's first line, which has to be `LOGIN token`.
pub fn parse_login(line: [u8]) -> Str? {
  (verb, token) = first_word(try line.utf8())
  if verb.equals_no_case_ascii("LOGIN") { token } else { none }
}

pub fn parse(line: [u8]) -> Command {
  text = line.utf8() else fail Rejection.text

  // A control character could forge a line of a reply, or garble the screen.
  for c in text.chars {
    if c != '\t' and c.is_unsafe_to_print() { fail Rejection.text }
  }

  (verb, rest) = first_word(text)
  match verb.upper_ascii() {
    "ADD" => :add(parse_speech(rest))
    else => fail Rejection.unknown
  }
}

// Returns the first word and the rest, without the spaces around them.
fn first_word(text: Str) -> (Str, Str) {
  trimmed = text.trim()
  word = trimmed.words().first() else ""
  (word, trimmed.trim_prefix(word).trim())
}

fn parse_speech(text: Str) -> Speech {
  Speech { captions: captions.divide(script.parse_speech(text)) }
}
