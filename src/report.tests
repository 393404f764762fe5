import ./desk { Desk }

const long_caption = "Many are the wonders, and none is more so than man"  // 50 characters

fn started() -> Desk {
  var desk = Desk(["α // β | a // b", "γ | c", "δ | d", "ε | {long_caption}"])
  _ = desk.send("START")
  desk
}

// Sends each line, and lets `time` pass after it.
fn perform(edit desk: Desk, lines: [Str], time: Duration) {
  for line in lines {
    _ = desk.send(line)
    desk.now += time
  }
}

fn report_lines(edit desk: Desk, tag: Str) -> Text {
  reply = desk.send("REPORT")
  reply.lines().filter_map(line => line.strip_prefix("{tag} ")).join(", ")
}

test "the path shows what was skipped, reordered, repeated and blanked" {
  var desk = started()
  perform(
    edit desk,
    ["NEXT", "GO 1.2", "GO 3", "BACK", "GO 1", "NEXT", "NEXT", "BLANK", "NEXT"],
    10s,
  )
  perform(edit desk, ["NEXT", "END"], 2s)
  expect desk.send("REPORT") == """
    BEGAN 1970-01-01T00:00:00.000Z
    PATH 0:00 next 1.1-1.2
    PATH 0:20 skip 3.1-3.1
    PATH 0:30 back 2.1-2.1
    PATH 0:40 repeat 1.1-2.1
    PATH 1:10 blank
    PATH 1:20 next 3.1-4.1
    PATH 1:32 end
    FAST 1:30 4.1 shown 2000ms needed 3000ms {long_caption}
    OK performance 1
    """
}

test "a caption needs 60 ms a character, and at least a second" {
  (position, needed) = each(("1.1", 1s), ("4.1", 3s))
  shortfall = each(0ms, 1ms)
  var desk = started()
  perform(edit desk, ["GO {position}"], needed - shortfall)
  perform(edit desk, [each("GO 2", "BLANK", "END")], 1h)
  expect report_lines(edit desk, "FAST").contains(position) == (shortfall > 0ms)
}

test "a search, a refused cue or a cue to the same caption doesn't cut its time short" {
  var desk = started()
  perform(edit desk, ["GO 4", "FIND α", "NEXT", "GO 9", "GO 4", "END"], 600ms)
  expect report_lines(edit desk, "PATH") == "0:00 skip 4.1-4.1, 0:03 end"
  expect report_lines(edit desk, "FAST") == ""
}

test "each showing is judged, except the one that's still on the screen" {
  var desk = started()
  perform(edit desk, ["NEXT", "NEXT", "BACK", "NEXT"], 500ms)
  brief = "shown 500ms needed 1000ms"
  expect report_lines(edit desk, "FAST")
    == "0:00 1.1 {brief} a, 0:00 1.2 {brief} b, 0:01 1.1 {brief} a"
}

test "a clock that's set back doesn't make a caption too fast" {
  var desk = started()
  perform(edit desk, ["NEXT"], -90s)
  perform(edit desk, ["GO 3", "END"], 5s)
  expect report_lines(edit desk, "PATH") == "0:00 next 1.1-1.1, -1:30 skip 3.1-3.1, -1:25 end"
  expect report_lines(edit desk, "FAST") == ""
}

test "a report stays the same after the play is edited and performed again" {
  var desk = started()
  perform(edit desk, ["NEXT", "GO 4", "END"], 500ms)
  first_night = desk.send("REPORT")

  perform(edit desk, ["REMOVE 4", "REPLACE 1 ω | z", "START", "NEXT", "END"], 5s)
  expect desk.send("REPORT 1") == first_night
  expect report_lines(edit desk, "PATH") == "0:05 next 1.1-1.1, 0:10 end"
  expect desk.send("REPORT {each(0, 3)}") == "ERR missing"
}

test "there's no report before the first performance" {
  var desk = Desk([])
  expect desk.send("REPORT") == "ERR missing"
}

// Starts a play whose captions each need a second, and sends each line at its time since START.
fn lament(lines: [(Duration, Str)]) -> Desk {
  var desk = Desk(["οἴμοι | Alas!", "ἰώ | Oh!", "φεῦ | Woe!"])
  _ = desk.send("START")
  for (time, line) in lines {
    desk.now = Moment.epoch() + time
    expect desk.send(line).contains("OK")
  }

  desk
}

test "a caption that's blanked and restored is resumed, and keeps the time that it had" {
  var desk = lament([(0s, "NEXT"), (2s, "BLANK"), (3s, "BACK"), (3.3s, "NEXT"), (5.3s, "END")])
  expect report_lines(edit desk, "PATH")
    == "0:00 next 1.1-1.1, 0:02 blank, 0:03 resume 1.1-2.1, 0:05 end"
  expect report_lines(edit desk, "FAST") == ""
}

test "a showing and its resumptions are judged together, without the blanks" {
  (end, too_fast) = each((4.399s, "0:00 1.1 shown 999ms needed 1000ms Alas!"), (4.4s, ""))
  var desk = lament([
    (0s, "NEXT"),
    (0.3s, "BLANK"),
    (2s, "GO 1"),
    (2.3s, "BLANK"),
    (4s, "BACK"),
    (end, "END"),
  ])
  expect report_lines(edit desk, "PATH")
    == "0:00 next 1.1-1.1, 0:00 blank, 0:02 resume 1.1-1.1, 0:02 blank, 0:04 resume 1.1-1.1, 0:04 end"
  expect report_lines(edit desk, "FAST") == too_fast
}

test "after a blank, an earlier caption is still a repeat, and is judged by itself" {
  var desk = lament([(0s, "NEXT"), (2s, "NEXT"), (4s, "BLANK"), (5s, "GO 1"), (5.4s, "END")])
  expect report_lines(edit desk, "PATH")
    == "0:00 next 1.1-2.1, 0:04 blank, 0:05 repeat 1.1-1.1, 0:05 end"
  expect report_lines(edit desk, "FAST") == "0:05 1.1 shown 400ms needed 1000ms Alas!"
}

test "a caption is judged on its time so far while it's blanked, and not while it's resumed" {
  var desk = lament([(0s, "NEXT"), (0.4s, "BLANK")])
  desk.now += 0.6s
  expect report_lines(edit desk, "FAST") == "0:00 1.1 shown 400ms needed 1000ms Alas!"

  desk.now += 1s
  perform(edit desk, ["BACK"], 0.1s)
  expect report_lines(edit desk, "FAST") == ""

  desk.now += 0.1s
  _ = desk.send("NEXT")
  expect report_lines(edit desk, "FAST") == "0:00 1.1 shown 600ms needed 1000ms Alas!"
}

test "a showing isn't judged if the clock was set back to before a resumption began" {
  var desk = lament([(0s, "NEXT"), (0.9s, "BLANK"), (2s, "BACK"), (1.5s, "END")])
  expect report_lines(edit desk, "FAST") == ""
}

table Step | line: Str {
  next     | "NEXT"
  back     | "BACK"
  blank    | "BLANK"
  go_early | "GO 1.2"
  go_late  | "GO 4"
  find     | "FIND γ"
}

// How far the clock moves after a step. Below 0, it's set back.
type HalfSeconds = Int where -1 <= it <= 6

// A caption, from when it appeared until a different one did.
data Reading { position: Text, began: Moment, time: Duration = 0s, is_spoiled: Bool = false }

// Someone in the audience, who sees only the screen and the clock.
data Watcher {
  screens: List<Text> = ["blank"],  // the positions that they saw, and the blanks
  changed: Moment = Moment.epoch(),
  readings: List<Reading> = [],
  resumed: List<Text> = [],  // the time and position of each caption that came back
}

fn Watcher.screen(self) -> Text { @screens[@screens.size - 1] }

fn Watcher.look(edit self, status: Str, now: Moment) {
  screen = if status.starts_with("SHOW") { status[5..8] } else { "blank" }
  if screen == @screen() { return }

  if @screen() != "blank" {
    edit reading = @readings[@readings.size - 1]
    if now < @changed { reading.is_spoiled = true }
    reading.time += now - @changed
  }

  if @readings.last()?.position == screen {
    @resumed.push("{clock_face(now)} {screen}")
  } else if screen != "blank" {
    @readings.push(Reading { position: screen, began: now })
  }

  @screens.push(screen)
  @changed = now
}

fn Watcher.too_fast(self) -> List<Text> {
  finished = @readings[..@readings.size - if @screen() == "blank" { 0 } else { 1 }]
  finished
    .filter(one => not one.is_spoiled and one.time < if one.position == "4.1" { 3s } else { 1s })
    .map(one => "{clock_face(one.began)} {one.position} shown {one.time.ms()}ms")
}

fn clock_face(now: Moment) -> Text {
  seconds = now.ms().abs() / 1_000
  "{if now.ms() < 0 { "-" } else { "" }}{seconds / 60}:{(seconds % 60).zero_pad(2)}"
}

// Lists every caption of a path's runs, and its blanks.
fn spelled_out(legs: Str) -> List<Text> {
  order: List<Text> = ["1.1", "1.2", "2.1", "3.1", "4.1"]
  var positions = List<Text>()
  for leg in legs.split(',') {
    if leg.ends_with("blank") { positions.push("blank") }
    [_, _, run] = leg.words().list() else continue
    positions.append(order.filter(position => run[..3] <= position and position <= run[4..]))
  }

  positions
}

fn expect_same_readings(edit desk: Desk, watcher: Watcher) {
  legs = report_lines(edit desk, "PATH")
  resumed = legs.split(',').filter(leg => leg.contains("resume"))
  expect resumed.map(leg => leg.trim().cut_last('-').0.replace(" resume", "")) == watcher.resumed

  reply = desk.send("REPORT")
  reported = reply.lines().filter(line => line.starts_with("FAST"))
  expect reported.map(line => line.words().list()[1..5].join(" ")) == watcher.too_fast()
}

// Compares the report with what a Watcher saw, both before the END and after it.
fn watch(steps: [(Step, HalfSeconds)]) {
  var desk = started(), watcher = Watcher {}
  for (step, halves) in steps {
    _ = desk.send(step.line)
    watcher.look(desk.send("STATUS"), desk.now)
    desk.now += halves * 500ms
  }

  expect_same_readings(edit desk, watcher)

  status = desk.send("END")
  expect spelled_out(report_lines(edit desk, "PATH")) == watcher.screens[1..]
  watcher.look(status, desk.now)
  expect_same_readings(edit desk, watcher)
}

test "the report agrees with someone who watches the screen and the clock" (
  steps: List<(Step, HalfSeconds)>,
) {
  watch(steps)
}

// Steps that are drawn freely seldom resume one caption several times.
test "it also agrees when the screen is blanked after every step" (
  steps: List<(Step, HalfSeconds, HalfSeconds)>,
) {
  var with_blanks = List<(Step, HalfSeconds)>()
  for (step, shown, blanked) in steps { with_blanks.append([(step, shown), (:blank, blanked)]) }
  watch(with_blanks)
}
