import ./desk { Desk }

test "the play is listed whole, or a speech at a time" {
  var desk = Desk(["α // β | a // b", "γ | c"])
  expect desk.send("LIST")
    == "CAPTION 1.1 α | a //\nCAPTION 1.2 β | b\nCAPTION 2.1 γ | c\nOK speeches 2"
  expect desk.send(" list\t2 ") == "CAPTION 2.1 γ | c\nOK speech 2"
  expect desk.send("LIST {each(0, 3, Int.max_value())}") == "ERR missing"
  expect desk.send(
    each("LIST -1", "LIST 1 2", "REMOVE", "REMOVE 99999999999999999999", "INSERT α | a")
  ) == "ERR args"
}

type Number = Int where 0 <= it <= 4
type Step = add | insert(Number) | replace(Number) | remove(Number)

test "edits agree with a plain list" (steps: List<Step>) {
  var desk = Desk([]), model = List<Text>()
  for i, step in steps {
    speech = "{i} | {i}"
    match step {
      :add => {
        _ = desk.send("ADD {speech}")
        model.push(speech)
      }
      :insert(n) => {
        reply = desk.send("INSERT {n} {speech}")
        if 1 <= n <= model.size + 1 {
          model.insert(n - 1, speech)
        } else {
          expect reply == "ERR missing"
        }
      }
      :replace(n) => {
        reply = desk.send("REPLACE {n} {speech}")
        if 1 <= n <= model.size { model[n - 1] = speech } else { expect reply == "ERR missing" }
      }
      :remove(n) => {
        reply = desk.send("REMOVE {n}")
        if 1 <= n <= model.size { _ = model.remove(n - 1) } else { expect reply == "ERR missing" }
      }
    }

    listed = desk.send("LIST")
    expect listed.lines().filter(line => not line.starts_with("OK")).map(line => copy line)
      == List.filled_by(model.size, at => "CAPTION {at + 1}.1 {model[at]}")
    expect desk.state.play.bytes == model.sum(text => text.size - 1)
  }
}

test "a play that has reached its size can shrink, but not grow" {
  var desk = Desk(["ab | cd"])
  desk.state.play.bytes = max_bytes
  expect desk.send(each("ADD a | b", "INSERT 1 a | b", "REPLACE 1 ab | cde")) == "ERR play_full"
  expect desk.send("REPLACE 1 a | b").ends_with("OK speech 1")
  expect desk.send("REPLACE 1 ab | cd").ends_with("OK speech 1")
}

test "a play holds 5,000 speeches" {
  var desk = Desk(List.filled(5_000, "a | b"[..]))
  expect desk.send("ADD a | b") == "ERR play_full"
}
