import ./desk { Desk }
import ./samples { omen }

test "the play is listed whole, or a speech at a time" {
  var desk = Desk(["α // β | a // b", "γ | c"])
  expect desk.send("LIST")
    == "CAPTION 1.1 α | a //\nCAPTION 1.2 β | b\nCAPTION 2.1 γ | c\nOK speeches 2"
  expect desk.send(" list\t2 ") == "CAPTION 2.1 γ | c\nOK speech 2"
  expect desk.send("LIST {each(0, 3, Int.max_value())}") == "ERR missing"
  expect desk.send(
    each("LIST -1", "LIST 1 2", "REMOVE", "REMOVE 99999999999999999999", "INSERT α | a")
  ) == "ERR args"
}

test "French marks that stand alone stay with their words, but BREAK can part them" {
  var desk = Desk([])
  quoted = "« Je suis le roi de cette ville et de ce pays entier. »"
  after = "Et puis il est parti sans rien dire à personne !"
  expect desk.send("ADD α β γ δ | {quoted} {after}")
    == "CAPTION 1.1 α β γ | {quoted}\nCAPTION 1.2 δ | {after}\nOK speech 1"

  said = "Le vieux roi nous a dit tous ces mots"
  order = "partez de la ville avant la nuit » hier"
  expect desk.send("ADD α β γ δ | {said} « {order}")
    == "CAPTION 2.1 α β | {said}\nCAPTION 2.2 γ δ | « {order}\nOK speech 2"
  expect desk.send("BREAK 2.1 10")
    == "CAPTION 2.1 α β γ | {said} «\nCAPTION 2.2 δ | {order}\nOK speech 2"
}

test "a pause parts a lone mark from its word" {
  var desk = Desk([])
  expect desk.send("ADD α // β | Hélas // !")
    == "CAPTION 1.1 α | Hélas //\nCAPTION 1.2 β | !\nOK speech 1"
  expect desk.send("ADD α // β | « // Hélas")
    == "CAPTION 2.1 α | « //\nCAPTION 2.2 β | Hélas\nOK speech 2"
}

test "two marks together can begin a caption, unless a no-break space comes before them" {
  var desk = Desk([])
  order = "Le roi nous a dit hier soir « ne touchez jamais à ce corps"
  after = "Puis il est rentré dans le palais avec tous ses gardes."
  expect desk.send("ADD α | {order} ». {after}")
    == "CAPTION 1.1 α | {order}\nCAPTION 1.2 | ». {after}\nOK speech 1"
  expect desk.send("REPLACE 1 α | {order}\u{a0}». {after}") == """
    CAPTION 1.1 α | Le roi nous a dit hier soir « ne touchez jamais à ce
    CAPTION 1.2 | corps\u{a0}». Puis il est rentré dans
    CAPTION 1.3 | le palais avec tous ses gardes.
    OK speech 1
    """
}

test "a character that changes the text's direction is refused" {
  var desk = Desk([])
  expect desk.send("ADD α | a{each("\u{202e}", "\u{200f}")}b") == "ERR text"
  expect desk.send("LIST") == "OK speeches 0"
}

test "a zero-width space is no word, but stays inside one" {
  z = "\u{200b}"
  var desk = Desk([])
  for speech in ["α | {z}", "{z} | a"] { expect desk.send("ADD {speech}") == "ERR empty" }
  expect desk.send("ADD α // β | Alas // {z}") == "ERR pauses"
  expect desk.send("ADD α | Alas {z}") == "CAPTION 1.1 α | Alas\nOK speech 1"
  expect desk.send("ADD β | Al{z}as") == "CAPTION 2.1 β | Al{z}as\nOK speech 2"
}

type Number = Int where 0 <= it <= 4
type Step = add | insert(Number) | replace(Number) | remove(Number)

test "edits agree with a plain list" (steps: List<Step>) {
  var desk = Desk([]), model = List<Text>()
  for i, step in steps {
    speech = "{i} | {i}"
    match step {
      :add => {
        _ = desk.send("ADD {speech}")
        model.push(speech)
      }
      :insert(n) => {
        reply = desk.send("INSERT {n} {speech}")
        if 1 <= n <= model.size + 1 {
          model.insert(n - 1, speech)
        } else {
          expect reply == "ERR missing"
        }
      }
      :replace(n) => {
        reply = desk.send("REPLACE {n} {speech}")
        if 1 <= n <= model.size { model[n - 1] = speech } else { expect reply == "ERR missing" }
      }
      :remove(n) => {
        reply = desk.send("REMOVE {n}")
        if 1 <= n <= model.size { _ = model.remove(n - 1) } else { expect reply == "ERR missing" }
      }
    }

    listed = desk.send("LIST")
    expect listed.lines().filter(line => not line.starts_with("OK")).map(line => copy line)
      == List.filled_by(model.size, at => "CAPTION {at + 1}.1 {model[at]}")
    expect desk.state.play.bytes == model.sum(text => text.size - 1)
  }
}

test "a play that has reached its size can shrink, but not grow" {
  var desk = Desk(["ab | cd"])
  desk.state.play.bytes = max_bytes
  expect desk.send(each("ADD a | b", "INSERT 1 a | b", "REPLACE 1 ab | cde")) == "ERR play_full"
  expect desk.send("REPLACE 1 a | b").ends_with("OK speech 1")
  expect desk.send("REPLACE 1 ab | cd").ends_with("OK speech 1")
}

test "a play holds 5,000 speeches" {
  var desk = Desk(List.filled(5_000, "a | b"[..]))
  expect desk.send("ADD a | b") == "ERR play_full"
}

// ## Moving a break

fn rehearsal() -> Desk {
  Desk([
    omen,
    "καὶ νῦν φυλάσσω λαμπάδος τὸ σύμβολον, αὐγὴν πυρὸς φέρουσαν ἐκ Τροίας φάτιν ἁλώσιμόν τε βάξιν. | And now I watch for the sign of the torch, the gleam of fire that brings word from Troy, and news of its fall.",
    "οἴμοι. | Alas!",
  ])
}

test "BREAK ends a caption after that many words, and naming the same break changes nothing" {
  var desk = rehearsal()
  for line in ["BREAK 1.1 10", "break 1 10", " Break\t01.1  010 ", "LIST 1"] {
    expect desk.send(line) == """
      CAPTION 1.1 κύριός εἰμι θροεῖν ὅδιον κράτος | I have the power to tell of the happy omen
      CAPTION 1.2 αἴσιον ἀνδρῶν ἐκτελέων | that sent strong men on their road.
      OK speech 1
      """
  }
}

test "an abbreviation ends a caption, and BREAK mends that" {
  var desk = Desk([])
  speech = "α | I have long been waiting for Mr. Creon and his guards to come to the gate"
  expect desk.send("ADD {speech}") == """
    CAPTION 1.1 α | I have long been waiting for Mr.
    CAPTION 1.2 | Creon and his guards to come to the gate
    OK speech 1
    """
  expect desk.send("BREAK 1.1 8") == """
    CAPTION 1.1 α | I have long been waiting for Mr. Creon
    CAPTION 1.2 | and his guards to come to the gate
    OK speech 1
    """
}

test "a break moves the other way too, and can be put back" {
  var desk = rehearsal()
  entered = desk.send("LIST 2")
  expect desk.send("BREAK 2.2 4") == """
    CAPTION 2.1 καὶ νῦν φυλάσσω λαμπάδος τὸ σύμβολον, αὐγὴν | And now I watch for the sign of the torch,
    CAPTION 2.2 πυρὸς φέρουσαν | the gleam of fire
    CAPTION 2.3 ἐκ Τροίας φάτιν ἁλώσιμόν τε βάξιν. | that brings word from Troy, and news of its fall.
    OK speech 2
    """
  expect desk.send("BREAK 2.2 9") == entered
}

test "searches follow the words across a moved break" {
  var desk = rehearsal()
  search = each("FIND gleam", "HEAR avgin piros")
  expect desk.send(search).lines() is [before, "OK matches 1"]
    and before.starts_with("MATCH 2.2 100 ")
  expect desk.send("BREAK 2.1 14") == """
    CAPTION 2.1 καὶ νῦν φυλάσσω λαμπάδος τὸ σύμβολον, αὐγὴν πυρὸς φέρουσαν | And now I watch for the sign of the torch, the gleam of fire
    CAPTION 2.2 ἐκ Τροίας φάτιν | that brings word from Troy,
    CAPTION 2.3 ἁλώσιμόν τε βάξιν. | and news of its fall.
    OK speech 2
    """
  expect desk.send(search).lines() is [after, "OK matches 1"]
    and after.starts_with("MATCH 2.1 100 ")
}

test "a BREAK that's refused gets the first reason that applies, and changes nothing" {
  huge = "9".repeat(30)
  refusals: List<(Text, List<Text>)> = [
    (
      "args",
      ["1.1", "1.1 -1", "1.1 10 2", "", "1.1 +10", "1. 10", "1.1.1 10", "4.1 x", "{huge} 1"],
    ),
    ("missing", ["1.3 1", "4.1 1", "0 1", "1.0 1", "1.3 0", "1.{Int.max_value()} 1", "4.1 {huge}"]),
    ("break", ["2.1 15", "2.2 1", "2.2 0", "2.2 14", "2.2 99", "2.3 2", "3.1 1", "1.1 {huge}"]),
  ]

  var desk = rehearsal()
  is_performing = each(false, true)
  if is_performing { _ = desk.send("START") }
  entered = desk.send("LIST")
  for (word, arguments) in refusals {
    expected = if is_performing and word != "args" { "ERR performing" } else { "ERR {word}" }
    for typed in arguments {
      expect desk.send("BREAK {typed}") == expected
      expect desk.send("LIST") == entered
    }
  }
}

test "BREAK works between pauses, and moves no word past one" {
  long = "o".repeat(40)
  var desk = Desk(["α β γ // δ ε ζ // η | a // {long} b. {long} // c d"])
  expect desk.send(each("BREAK 1.1 2", "BREAK 1.3 2")) == "ERR break"
  expect desk.send("BREAK 1.2 1") == """
    CAPTION 1.1 α β γ | a //
    CAPTION 1.2 δ | {long}
    CAPTION 1.3 ε ζ | b. {long} //
    CAPTION 1.4 η | c d
    OK speech 1
    """
}

test "a report keeps the captions that were shown before a break was moved" {
  var desk = rehearsal()
  for line in ["START", "NEXT"] { _ = desk.send(line) }
  desk.now += 1s
  _ = desk.send("END")
  report = desk.send("REPORT")
  expect report.contains(
    "FAST 0:00 1.1 shown 1000ms needed 2220ms I have the power to tell of the happy\n"
  )
  expect desk.send("BREAK 1.1 10").ends_with("OK speech 1")
  expect desk.send("REPORT") == report
}

test "a moved break stays when its speech is renumbered, but not when it's replaced" {
  var desk = rehearsal()
  for line in ["BREAK 1.1 10", "INSERT 1 ἰώ | Oh!"] { _ = desk.send(line) }
  expect desk.send("LIST 2").contains(" omen\nCAPTION 2.2 ")
  expect desk.send("REPLACE 2 {omen}").contains(" happy\nCAPTION 2.2 ")
}

test "a break can be moved in a play that has reached its size" {
  var desk = rehearsal()
  desk.state.play.bytes = max_bytes
  expect desk.send("BREAK 1.1 10").ends_with("OK speech 1")
  expect desk.state.play.bytes == max_bytes
}
