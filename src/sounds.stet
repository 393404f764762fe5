// Reads Greek or Latin letters as the sounds of modern Greek. Sounds that are easily confused in
// the open air, such as t and d, count as one.
import ./letters

// A sound is written as its Latin letter, and th as θ. Any other letter or digit stands for itself.
pub type Sound = Char

// Returns a text's sounds, run together, with a sound that comes several times in a row given once.
// That includes `previous`, which is the sound just before the text.
pub fn of_text(text: Str, previous: Sound? = none) -> List<Sound> {
  var found = List<Sound>(), latest = previous
  for word in letters.hear_keys(text) {
    for sound in of_word(word.char_list()) {
      if latest != sound { found.push(sound) }
      latest = sound
    }
  }

  found
}

// Texts with the same keys sound alike, so `letters.accents_are_ignored` holds of sounds too.
pub proof fn only_keys_are_heard(a: Str, b: Str, previous: Sound?) {
  claim if letters.hear_keys(a) == letters.hear_keys(b) {
    of_text(a, previous) == of_text(b, previous)
  }
}

fn of_word(key: [Char]) -> List<Sound> {
  var found = List<Sound>(), at = 0
  while at < key.size {
    if key.get(at + 1) is some(next) and of_pair(key[at], next) is some(spoken) {
      for sound in spoken.chars { found.push(sound) }
      at += 2
    } else {
      if of_letter(key[at]) is some(spoken) {
        for sound in spoken.chars { found.push(sound) }
      } else {
        found.push(key[at])
      }

      at += 1
    }
  }

  found
}

table of_pair(first: Char, second: Char) -> Str? {
  'α'               | 'ι'        => "e"
  'ε' or 'ο' or 'υ' | 'ι'        => "i"
  'ω'               | 'ι'        => "o"
  'α'               | 'υ'        => "af"
  'ε'               | 'υ'        => "ef"
  'η'               | 'υ'        => "if"
  'ο'               | 'υ'        => "u"
  'γ'               | 'γ' or 'κ' => "nk"
  'o'               | 'u'        => "u"
  'p'               | 'h'        => "f"
  'd'               | 'h'        => "t"
  'g'               | 'h'        => "k"
  't'               | 'h'        => "θ"
  'c' or 'k'        | 'h'        => "h"
  _                 | _          => none
}

// A letter that isn't here is its own sound. A key never has a final ς.
table of_letter(letter: Char) -> Str? {
  'α'                             => "a"
  'ε'                             => "e"
  'η' or 'ι' or 'υ' or 'j' or 'y' => "i"
  'ο' or 'ω' or 'w'               => "o"
  'β' or 'φ' or 'v'               => "f"
  'π' or 'b'                      => "p"
  'τ' or 'δ' or 'd'               => "t"
  'κ' or 'γ' or 'g' or 'c' or 'q' => "k"
  'σ' or 'ζ' or 'z'               => "s"
  'χ'                             => "h"
  'λ'                             => "l"
  'μ'                             => "m"
  'ν'                             => "n"
  'ρ'                             => "r"
  'ξ' or 'x'                      => "ks"
  'ψ'                             => "ps"
  else                            => none
}
