import server/saved_state
import ./desk { Desk }
import ./state { State }

fn started() -> Desk {
  var desk = Desk(["α // β | a // b", "γ | c"])
  expect desk.send("START") == "BLANK\nCOMING 1.1 α | a //\nOK performance 1"
  desk
}

// Returns the reply's first line, which says what the audience sees.
fn screen_after(edit desk: Desk, line: Str) -> Text { desk.send(line).cut('\n').0 }

test "NEXT goes through every caption, and BACK returns, and both stop at the ends" {
  var desk = started()
  expect desk.send("BACK") == "ERR at_start"
  expect desk.send("NEXT") == "SHOW 1.1 a\nCOMING 1.2 β | b\nOK performance 1"
  expect desk.send("NEXT") == "SHOW 1.2 b\nCOMING 2.1 γ | c\nOK performance 1"
  expect desk.send("NEXT") == "SHOW 2.1 c\nOK performance 1"
  expect desk.send("NEXT") == "ERR at_end"
  expect screen_after(edit desk, "BACK") == "SHOW 1.2 b"
  expect screen_after(edit desk, "BACK") == "SHOW 1.1 a"
  expect desk.send("BACK") == "ERR at_start"
}

test "GO takes a caption or a speech, and a wrong one leaves the screen alone" {
  var desk = started()
  expect screen_after(edit desk, "GO 2") == "SHOW 2.1 c"
  expect screen_after(edit desk, "GO 1.2") == "SHOW 1.2 b"
  expect desk.send("GO {each("0", "3", "1.0", "1.3", "1.9223372036854775807")}") == "ERR missing"
  expect desk.send(each("GO", "GO 1.", "GO .1", "GO 1.1.1", "GO 1 1", "NEXT 2", "END now"))
    == "ERR args"
  expect screen_after(edit desk, "STATUS") == "SHOW 1.2 b"
}

test "a blank screen keeps the place" {
  var desk = started()
  _ = desk.send("GO 1.2")
  expect desk.send("BLANK") == "BLANK\nCOMING 2.1 γ | c\nOK performance 1"
  (line, screen) = each(("NEXT", "SHOW 2.1 c"), ("BACK", "SHOW 1.2 b"))
  expect screen_after(edit desk, line) == screen
}

test "the play is edited only between performances, and cued only during one" {
  var desk = started()
  _ = desk.send("NEXT")
  for line in ["ADD δ | d", "INSERT 1 δ | d", "REPLACE 1 δ | d", "REMOVE 1", "START"] {
    expect desk.send(line) == "ERR performing"
  }

  expect desk.send("END") == "BLANK\nOK preparing"
  for line in ["NEXT", "BACK", "GO 1", "BLANK", "END"] { expect desk.send(line) == "ERR preparing" }

  expect desk.send("REMOVE 1") == "OK"
  expect desk.send("START") == "BLANK\nCOMING 1.1 γ | c\nOK performance 2"
}

test "an empty play can't be performed" {
  var desk = Desk([])
  expect desk.send("START") == "ERR no_play"
}

// Makes a change that no command can, with 1.1 on the screen, and returns the rule that it broke.
fn broken_rule<E>(change: fn(edit State) fails E) -> Text? {
  var desk = started()
  _ = desk.send("NEXT")
  var after = copy desk.state, tx = saved_state.fake_tx("", desk.now)
  change(edit after)
  saved_state.run_rules(desk.state, after, edit tx)
  tx.broken_rule.map(rule => "{rule}")
}

test "the store refuses an edit to the play during a performance" {
  expect broken_rule(state => state.play.remove(2))
    == "the play doesn't change during a performance"
}

test "the store lets a cue be added, but not changed or removed" {
  cue = Cue { at: Moment.epoch(), action: :blank }
  rule = "a recorded cue is never changed or removed"
  expect broken_rule(state => state.stage.cues.put((1, 1), cue)) is none
  expect broken_rule(state => state.stage.cues.put((1, 0), cue)) == rule
  expect broken_rule(state => state.stage.cues.remove((1, 0))) == rule
}
