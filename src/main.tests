// These tests run the real main on a simulated network, disk and clock.
import sim
import tasks
import server/scenarios {
  checkpoint, close, move_clock, power_loss, send_sigterm, set_disk_fault, start, wait, write_bytes,
  write_bytes_until,
}
import ./samples { choral_ode, omen }

with scenarios

const token = "a-token-for-these-tests"

// Starts the server, with the operator logged in on the connection "desk".
fn with_server(scenario: fn()) {
  scenarios.run(main, settings: ["--listen", "127.0.0.1:8090", "OPERATOR_TOKEN={token}"], () => {
    log_in("desk")
    scenario()
  })
}

// Sends bytes on the named connection, which stays open. Returns just what has come back within the
// timeout, which may be nothing.
fn exchange(connection: Str, bytes: [u8], timeout: Duration) -> Text {
  write_bytes(connection, bytes, timeout).bytes().utf8_lossy()
}

// The same for a line, and without the reply's last line ending.
fn send(connection: Str, line: Str, timeout: Duration = 10s) -> Text {
  exchange(connection, "{line}\n", timeout).trim_end()
}

fn log_in(connection: Str) { expect send(connection, "LOGIN {token}") == "OK" }

// Sends the operator's line, and returns the word after ERR, or else the whole reply.
fn refusal_of(line: Str) -> Text {
  reply = send("desk", line)
  if reply.strip_prefix("ERR ") is some(reason) { reason.cut(' ').0 } else { reply }
}

test "a stranger is disconnected, and their later lines aren't run" {
  with_server(() => {
    opening = each("LOGIN wrong", "LOGIN", "", "WATCH", "ADD α | a", token)
    reply = write_bytes("stranger", "{opening}\nADD α | a\n", 10s)
    expect reply.bytes() == "ERR login begin with LOGIN and the operator's token\n"
    expect reply.is_closed()
    expect send("desk", "ADD α | a").ends_with("OK speech 1")
  })
}

test "the operator stays connected through slips and a long interval" {
  with_server(() => {
    expect refusal_of("NXET") == "unknown"
    expect refusal_of("ADD α | a\rOK") == "text"
    expect exchange("desk", [0xff, '\n'], 1s).starts_with("ERR text")
    expect refusal_of("ADD α | {"a ".repeat(33_000)}") == "long"
    expect send("desk", " ") == ""
    wait(2h)
    expect send("desk", "ADD α | a\r").ends_with("OK speech 1")
  })
}

test "a line may have 64 KiB, and no part of a longer one is carried out" {
  with_server(() => {
    add_speeches(["one | one", "two | two"])
    _ = send("desk", "START")
    expect first_line(send("desk", "NEXT{" ".repeat(65_532)}")) == "SHOW 1.1 one"

    spaces = " ".repeat(65_536)
    for line in ["NEXT{" ".repeat(65_533)}", "{spaces}NEXT", "{spaces}WATCH"] {
      expect send("desk", line) == "ERR long the line is too long, so split the speech"
    }

    expect send("desk", "STATUS") == "SHOW 1.1 one\nCOMING 2.1 two | two\nOK performance 1"
  })
}

test "a speech is divided at its pauses, and survives a power failure" {
  with_server(() => {
    expect send("desk", "ADD ἰὼ ἰώ // τί φῶ; | Alas! // What can I say?") == """
      CAPTION 1.1 ἰὼ ἰώ | Alas! //
      CAPTION 1.2 τί φῶ; | What can I say?
      OK speech 1
      """

    restart_after_power_loss()
    expect send("later", "add α | a") == "CAPTION 2.1 α | a\nOK speech 2"
  })
}

test "speeches that are added at once get different numbers" {
  with_server(() => {
    for i in 0..3 { log_in("desk-{i}") }
    replies = simulate(only: [], () => tasks.map_index(3, i => send("desk-{i}", "ADD α | a")))
    expect replies.sorted() == [1, 2, 3].map(n => "CAPTION {n}.1 α | a\nOK speech {n}")
  })
}

fn add_speeches(speeches: [Str]) {
  for speech in speeches { expect send("desk", "ADD {speech}").contains("OK speech") }
}

// The operator is then logged in on the connection "later".
fn restart_after_power_loss() {
  power_loss()
  start([])
  log_in("later")
}

// Starts a performance of three captions, 1.1 to 1.3.
fn start_performance() {
  expect send("desk", "ADD α // β // γ | a // b // c").ends_with("OK speech 1")
  expect send("desk", "START").ends_with("OK performance 1")
}

fn first_line(reply: Str) -> Text { reply.cut('\n').0 }

test "cues that are sent at once each advance by one caption" {
  with_server(() => {
    start_performance()
    for i in 0..3 { log_in("desk-{i}") }
    replies = simulate(only: [], () => tasks.map_index(3, i => send("desk-{i}", "NEXT")))
    expect replies.map(reply => first_line(reply)).sorted()
      == ["SHOW 1.1 a", "SHOW 1.2 b", "SHOW 1.3 c"]
  })
}

test "a performance can't start just as its only speech is removed" {
  with_server(() => {
    log_in("other")
    _ = send("desk", "ADD α | a")
    (started, removed) = simulate(
      only: [],
      () => tasks.all(() => send("desk", "START"), () => send("other", "REMOVE 1")),
    )
    expect (started.ends_with("OK performance 1") and removed.starts_with("ERR performing"))
      or (started.starts_with("ERR no_play") and removed == "OK")
  })
}

// `screen` is the line that it has to be sent first.
fn connect_projector(screen: Str = "BLANK") {
  log_in("projector")
  expect send("projector", "WATCH") == screen
}

// Returns what the projector has been sent since it was last asked.
fn projected() -> Text { exchange("projector", "", 1s) }

test "a projector is told of each change to the screen, and of nothing else" {
  with_server(() => {
    connect_projector()
    start_performance()
    wait(1h)
    for line in ["NEXT", "GO 1.1", "GO 9", "BLANK", "BLANK", "GO 1.3"] { _ = send("desk", line) }
    expect projected() == "SHOW 1.1 a\nBLANK\nSHOW 1.3 c\n"

    log_in("latecomer")
    expect send("latecomer", "watch") == "SHOW 1.3 c"
    expect send("latecomer", "BACK") == ""

    _ = send("desk", "END")
    expect projected() == "BLANK\n"
  })
}

test "a projector goes on after it has sent more than a line can hold" {
  with_server(() => {
    start_performance()
    connect_projector()
    _ = send("projector", "x".repeat(70_000))
    _ = send("desk", "NEXT")
    expect projected() == "SHOW 1.1 a\n"
  })
}

data Noise { bytes: List<u8>, fills_a_line: Bool, ends_line: Bool }
type Noises = List<Noise> where it.size <= 3

test "whatever a projector sends, it's told of each cue and of nothing else" (noises: Noises) {
  with_server(() => {
    start_performance()
    connect_projector()
    for noise in noises {
      padding = "x".repeat(if noise.fills_a_line { 64 << 10 } else { 0 })
      sent = concat([noise.bytes, padding, if noise.ends_line { "\n" } else { "" }])
      expect exchange("projector", sent, 1s) == ""

      screen = first_line(send("desk", "NEXT"))
      expect projected() == "{screen}\n"
    }
  })
}

test "a search changes neither the screen nor the record, even while another desk cues" {
  (verb, chorus, cry) = each(("FIND", "αιλινον ειπε", "οιμοι"), ("HEAR", "elinon ipe", "imi"))
  with_server(() => {
    add_speeches(choral_ode)
    _ = send("desk", "START")
    status = send("desk", "GO 1.1")
    report = send("desk", "REPORT")
    connect_projector("SHOW 1.1 Sing sorrow, sorrow,")
    log_in("prompter")

    expect send("desk", "{verb} {chorus}") == """
      MATCH 3.1 100 ahead αἴλινον αἴλινον εἰπέ, | Sing sorrow, sorrow, //
      MATCH 1.1 100 here αἴλινον αἴλινον εἰπέ, | Sing sorrow, sorrow, //
      OK matches 2
      """
    for words in [cry, "", "NEXT", "{cry}\rNEXT"] { _ = send("desk", "{verb} {words}") }
    expect send("desk", "STATUS") == status and send("desk", "REPORT") == report
    expect projected() == ""

    (found, _) = simulate(
      only: [],
      () => tasks.all(() => send("prompter", "{verb} {cry}"), () => send("desk", "NEXT")),
    )
    expect found == "MATCH 4.1 100 ahead οἴμοι. | Alas!\nOK matches 1"
    expect projected() == "SHOW 1.2 but let the good prevail.\n"
  })
}

test "HEAR searches the edited play, before and after a restart" {
  with_server(() => {
    add_speeches(choral_ode)
    expect send("desk", "REMOVE 2") == "OK"
    found = "MATCH 3.1 100 ahead οἴμοι. | Alas!\nOK matches 1"
    expect send("desk", "HEAR imi") == found
    expect send("desk", "HEAR pathi mathos") == "OK matches 0"

    restart_after_power_loss()
    expect send("later", "HEAR imi") == found
    expect send("later", "HEAR pathi mathos") == "OK matches 0"
  })
}

test "HEAR sees the play before an edit or after it, and never halfway" {
  with_server(() => {
    add_speeches(choral_ode)
    log_in("prompter")
    (found, _) = simulate(
      only: [],
      () => tasks.all(() => send("prompter", "HEAR imi"), () => send("desk", "REMOVE 2")),
    )
    expect [3, 4].any(n => found == "MATCH {n}.1 100 ahead οἴμοι. | Alas!\nOK matches 1")
  })
}

test "a search doesn't wait for a slow save" {
  search = each("FIND γ", "HEAR g")
  with_server(() => {
    start_performance()
    log_in("prompter")

    set_disk_fault(:slow(3s))
    expect exchange("desk", "NEXT\n", 1s) == ""
    expect exchange("prompter", "{search}\n", 1s) == "MATCH 1.3 100 ahead γ | c\nOK matches 1\n"
  })
}

test "a search is refused in terms of words or of sounds" {
  with_server(() => {
    expect send("desk", "FIND") == "ERR words search for between 1 and 20 words"
    expect send("desk", "HEAR") == "ERR words search for between 1 and 100 sounds"
  })
}

test "after a power failure, the performance goes on from the same caption, and is reported whole" {
  with_server(() => {
    start_performance()
    _ = send("desk", "NEXT")
    before = send("desk", "GO 1.3")
    wait(5s)

    restart_after_power_loss()
    expect send("later", "STATUS") == before
    _ = send("later", "END")

    report = send("later", "REPORT")
    expect report.lines().map(line => line.cut(' ').0).join(" ") == "BEGAN PATH PATH PATH FAST OK"
    expect report.contains("PATH 0:00 next 1.1-1.1\nPATH 0:00 skip 1.3-1.3\n")
    expect report.contains("FAST 0:00 1.1 shown")
  })
}

test "captions that follow a small correction of the clock keep their time on the screen" {
  with_server(() => {
    start_performance()
    move_clock(-30s)
    for line in ["NEXT", "NEXT", "NEXT", "END"] {
      _ = send("desk", line)
      wait(5s)
    }

    expect not send("desk", "REPORT").contains("FAST")
  })
}

// Even with no added delay, a scene's calls take a millisecond or two.
fn to_nearest_10(ms: Int) -> Int { (ms + 5) / 10 * 10 }

// The position and the time shown of each caption that the report says was too fast.
fn reported_fast() -> List<Text> {
  report = send("desk", "REPORT")
  report.lines().filter_map(line => {
    ["FAST", _, position, "shown", time, ..] = line.words().list() else return none
    ms = time.trim_suffix("ms").to_int() else panic("a time is a number")
    "{position} {to_nearest_10(ms)}ms"
  })
}

// Two operators each send a line, `gap` apart, however long the first takes to be answered.
fn send_apart(first: Str, gap: Duration, second: Str) {
  log_in("other")
  _ = tasks.all(
    () => send("desk", first),
    () => {
      wait(gap)
      send("other", second)
    },
  )
}

test "a BLANK that follows a small correction of the clock ends its caption's time" {
  sim.set_max_delay(0ms)
  with_server(() => {
    start_performance()
    move_clock(-30s)
    send_apart("NEXT", 200ms, "BLANK")
    expect reported_fast() == ["1.1 200ms"]
  })
}

test "whichever command takes a caption down after the clock is set back, the time is right" {
  sim.set_max_delay(0ms)
  (line, correction) = (each("NEXT", "BACK", "GO 1.1", "BLANK", "END"), each(-30s, -2m))
  with_server(() => {
    start_performance()
    move_clock(correction)
    send_apart("GO 1.2", 200ms, line)
    expect reported_fast() == ["1.2 200ms"]
  })
}

type Correction = Int where 5 <= it <= 120  // in seconds, and longer than any showing
type ClockMove = stays | back(Correction) | forward(Correction)
data Showing { is_brief: Bool, clock: ClockMove }
type Showings = List<Showing> where it.size <= 6

// Nothing can be said of a caption while the clock jumps past it, so that one isn't listed.
test "however the clock is corrected, the other captions are timed as by a stopwatch" (
  showings: Showings,
) {
  with_server(() => {
    start_performance()
    var brief = List<Text>()
    for i, showing in showings {
      position = "1.{i % 3 + 1}"
      _ = send("desk", "GO {position}")
      match showing.clock {
        :stays => if showing.is_brief { brief.push(position) }
        :back(seconds) => move_clock(-seconds * 1s)
        :forward(seconds) => move_clock(seconds * 1s)
      }

      wait(if showing.is_brief { 500ms } else { 2s })
    }

    _ = send("desk", "END")
    report = send("desk", "REPORT")
    too_fast = report.lines().filter(line => line.starts_with("FAST"))
    expect too_fast.map(line => copy line.words().list()[2]) == brief
  })
}

test "a cue that waits for a slow save doesn't cut short the caption before it" {
  sim.set_max_delay(0ms)
  with_server(() => {
    start_performance()
    connect_projector()

    set_disk_fault(:slow(3s))
    _ = tasks.all(
      () => send_apart("NEXT", 100ms, "NEXT"),
      () => {
        expect send("projector", "") == "SHOW 1.1 a"
        appeared = checkpoint()
        expect send("projector", "") == "SHOW 1.2 b"
        expect to_nearest_10(checkpoint().at - appeared.at) == 3_000
      },
    )
    expect reported_fast() == []
  })
}

test "whichever command waits its turn, and for however long, it's timed as its own save begins" {
  sim.set_max_delay(0ms)
  (line, gap) = (each("NEXT", "BACK", "GO 1.1", "BLANK", "END"), each(1ms, 1.5s, 2.999s))
  with_server(() => {
    widest = "b".repeat(60)  // This needs longer than a save takes, so the report gives its time.
    _ = send("desk", "ADD α // β // γ | a // {widest} // c")
    _ = send("desk", "START")

    set_disk_fault(:slow(3s))
    send_apart("GO 1.2", gap, line)
    expect reported_fast() == ["1.2 3000ms"]
  })
}

// This runs many times, with a crash, a power loss or a disk fault at each write in turn.
test "whatever fails, a cue is shown and recorded or neither, and a confirmed one is kept" {
  with_server(() => {
    start_performance()
    reply = simulate(() => send("desk", "GO 1.2"))

    log_in("later")
    screen = first_line(send("later", "STATUS"))
    is_recorded = send("later", "REPORT").contains("skip 1.2-1.2")
    expect screen == if is_recorded { "SHOW 1.2 b" } else { "BLANK" }
    if reply.starts_with("SHOW") { expect is_recorded }
    if reply.starts_with("ERR unsaved") { expect not is_recorded }
  })
}

// Sends an edit while anything may fail. `list` then has to get one of the two replies, and the one
// that the edit's own reply promised, if it promised either.
fn expect_whole_edit_or_none(edit_line: Str, list: Str, unedited: Str, edited: Str) {
  reply = simulate(() => send("desk", edit_line))

  log_in("later")
  listed = send("later", list)
  expect listed == edited or listed == unedited
  if reply.contains("OK") { expect listed == edited }
  if reply.starts_with("ERR unsaved") { expect listed == unedited }
}

test "whatever fails, an edit renumbers every speech or none, and a confirmed one is kept" {
  (edit_line, edited) = each(
    ("INSERT 1 ω | z", "CAPTION 1.1 ω | z\nCAPTION 2.1 α | a\nCAPTION 3.1 β | b\nOK speeches 3"),
    ("REMOVE 1", "CAPTION 1.1 β | b\nOK speeches 1"),
  )
  with_server(() => {
    add_speeches(["α | a", "β | b"])
    unedited = send("desk", "LIST")
    expect_whole_edit_or_none(edit_line, "LIST", unedited, edited)
  })
}

test "a moved break survives a power failure, and is what the audience sees" {
  with_server(() => {
    add_speeches([omen])
    moved = send("desk", "BREAK 1.1 10")

    restart_after_power_loss()
    expect send("later", "LIST 1") == moved

    connect_projector()
    _ = send("later", "START")
    screen = "SHOW 1.1 I have the power to tell of the happy omen"
    expect first_line(send("later", "NEXT")) == screen
    for line in ["BREAK 1.1 9", "BREAK 4.1 1"] {
      expect send("later", line).starts_with("ERR performing")
    }

    expect projected() == "{screen}\n"
  })
}

test "a break that can't be moved is refused with the reason" {
  with_server(() => {
    add_speeches([omen])
    _ = send("desk", "ADD α // β | a b // c")
    for (line, reason) in [
      ("BREAK 1.2 1", "that caption is its speech's last, so no break follows it"),
      ("BREAK 2.1 1", "that break is at a dramatic pause, and no caption may run past one"),
      ("BREAK 1.1 0", "one of the two captions would have no translated words"),
      ("BREAK 1.1 1", "one of the two captions would have over 60 characters"),
    ] {
      expect send("desk", line) == "ERR break {reason}"
    }
  })
}

test "two operators who move a caption's two ends at once can't leave it too wide" {
  with_server(() => {
    log_in("other")
    (side, middle) = ("o".repeat(40), "m".repeat(54))
    entered = send("desk", "ADD α β γ δ ε | {side} aaaa {middle} bbbb {side}")
    expect entered.contains("CAPTION 1.2 γ | {middle}\n")
    replies = simulate(
      only: [],
      () => tasks.all(() => send("desk", "BREAK 1.1 1"), () => send("other", "BREAK 1.2 2")),
    )

    // If the desk goes first, the other names the break that's already there.
    listed = send("desk", "LIST 1")
    expect replies.1 == listed
    if replies.0.starts_with("ERR break") {
      expect listed.contains("CAPTION 1.2 γ δ | {middle} bbbb\n")
    } else {
      expect replies.0 == listed and listed.contains("CAPTION 1.2 β γ | aaaa {middle}\n")
    }
  })
}

test "whatever fails, BREAK changes both captions or neither, and a confirmed one is kept" {
  with_server(() => {
    add_speeches([omen])
    moved = send("desk", "BREAK 1.1 10")
    unmoved = send("desk", "BREAK 1.1 5")
    expect_whole_edit_or_none("BREAK 1.1 10", "LIST 1", unmoved, moved)
  })
}

test "naming the break that's already there needs no room on the disk" {
  with_server(() => {
    add_speeches([omen])
    entered = send("desk", "LIST 1")
    set_disk_fault(:full)
    expect send("desk", "BREAK 1.1 9") == entered
    expect refusal_of("BREAK 1.1 10") == "unsaved"
  })
}

test "an operator who gives up on a slow cue and reconnects is told that it was made" {
  with_server(() => {
    start_performance()
    set_disk_fault(:slow(3s))
    expect exchange("desk", "NEXT\n", 1s) == ""
    close("desk")

    log_in("later")
    expect first_line(send("later", "STATUS")) == "SHOW 1.1 a"
  })
}

test "whichever command had no reply, what a check then says is final" {
  (is_performing, command) = each(
    (false, "ADD ω | z"),
    (false, "INSERT 1 ω | z"),
    (false, "REPLACE 1 ω | z"),
    (false, "REMOVE 1"),
    (false, "BREAK 2.1 10"),
    (false, "START"),
    (true, "NEXT"),
    (true, "BLANK"),
    (true, "END"),
  )
  check = each("STATUS", "LIST", "LIST 1", "REPORT")
  with_server(() => {
    start_performance()
    _ = send("desk", if is_performing { "NEXT" } else { "END" })
    if command.starts_with("BREAK") { add_speeches([omen]) }
    log_in("other")

    set_disk_fault(:slow(3s))
    expect exchange("desk", "{command}\n", 1s) == ""
    at_once = send("other", check)
    wait(1m)
    expect at_once != "" and at_once == send("other", check)
  })
}

test "a projector doesn't show a cue that's still on its way to the disk" {
  with_server(() => {
    start_performance()
    connect_projector()

    set_disk_fault(:slow(3s))
    (reply, meanwhile) = tasks.all(() => send("desk", "NEXT"), projected)
    expect meanwhile == ""
    expect first_line(reply) == "SHOW 1.1 a"
    expect projected() == "SHOW 1.1 a\n"
  })
}

test "whatever fails, a caption that reached the projector is in the report" {
  with_server(() => {
    start_performance()
    connect_projector()
    (_, seen) = simulate(() => tasks.all(() => send("desk", "NEXT"), projected))

    log_in("later")
    if seen.starts_with("SHOW") { expect send("later", "REPORT").contains("next 1.1-1.1") }
  })
}

test "a cue that can't be saved isn't shown, and can be sent again" {
  with_server(() => {
    start_performance()
    connect_projector()

    set_disk_fault(:full)
    expect refusal_of("NEXT") == "unsaved"
    for search in ["FIND β", "HEAR v"] { expect send("desk", search).ends_with("OK matches 1") }
    expect first_line(send("desk", "STATUS")) == "BLANK"
    expect projected() == ""

    set_disk_fault(:ok)
    _ = send("desk", "NEXT")
    expect projected() == "SHOW 1.1 a\n"
  })
}

test "a shutdown doesn't wait for an idle client" {
  with_server(() => {
    connect_projector()
    expect send("desk", "DANCE") == "ERR unknown there's no such command"
    since = checkpoint()
    send_sigterm()
    expect since.exit_codes() == [0]
    elapsed_ms = checkpoint().at - since.at
    expect elapsed_ms < 1000
  })
}

// ## A check while another connection has several commands to go

fn add_four() {
  add_speeches(["one | one", "two | two", "three | three", "four | four"])
}

// Sends lines without waiting for their replies.
fn send_ahead(connection: Str, lines: Str) { _ = exchange(connection, "{lines}\n", 1ms) }

test "LIST is final for a second REMOVE that a closed connection left behind" {
  writes = each(["REMOVE 4", "REMOVE 1"][..], ["REMOVE 4\nREMOVE 1"][..])
  with_server(() => {
    add_four()
    set_disk_fault(:slow(2s))
    for lines in writes {
      send_ahead("desk", lines)
      wait(500ms)
    }

    close("desk")

    log_in("later")
    listed = send("later", "LIST")
    expect listed == "CAPTION 1.1 two | two\nCAPTION 2.1 three | three\nOK speeches 2"
      or listed
        == "CAPTION 1.1 one | one\nCAPTION 2.1 two | two\nCAPTION 3.1 three | three\nOK speeches 3"
    wait(5s)
    expect send("later", "LIST") == listed
  })
}

test "no old NEXT replaces the caption that an operator chose after STATUS" {
  with_server(() => {
    add_four()
    _ = send("desk", "START")
    connect_projector()
    log_in("other")

    set_disk_fault(:slow(2s))
    send_ahead("desk", "NEXT\nNEXT\nNEXT")
    wait(500ms)
    expect first_line(send("other", "STATUS")) == "SHOW 3.1 three"
    expect first_line(send("other", "GO 2")) == "SHOW 2.1 two"
    wait(1m)
    expect projected() == "SHOW 1.1 one\nSHOW 2.1 two\nSHOW 3.1 three\nSHOW 2.1 two\n"
  })
}

const busy = "ERR busy the server is too busy, so try again"

test "each kind of check waits for all the commands that were sent, on a very slow disk" {
  check = each("STATUS", "LIST", " list 5", "REPORT")
  with_server(() => {
    add_four()
    log_in("other")
    set_disk_fault(:slow(8s))
    send_ahead("desk", "ADD α | a")
    send_ahead("desk", "FIND a\nADD β | b\nSTART\nGO 5\nNEXT")

    at_once = send("other", check, 1m)
    wait(1m)
    expect at_once.contains("OK") and at_once == send("other", check)
  })
}

test "a cue and a search don't wait for a check that's waiting" {
  with_server(() => {
    start_performance()
    for connection in ["checker", "prompter"] { log_in(connection) }
    set_disk_fault(:slow(2s))
    send_ahead("desk", "GO 1.1\nGO 1.2\n".repeat(10))
    send_ahead("checker", "STATUS")

    expect exchange("prompter", "FIND γ\n", 100ms).ends_with("OK matches 1\n")
    expect exchange("prompter", "GO 1.3\nSTATUS\n", 4s).starts_with("SHOW 1.3 c\n")
  })
}

test "a check gives up on a connection that keeps sending" {
  with_server(() => {
    start_performance()
    log_in("other")
    set_disk_fault(:slow(1s))
    (_, checked) = tasks.all(
      () => {
        for _ in 0..40 {
          send_ahead("desk", "GO 1.1\nGO 1.2")
          wait(300ms)
        }
      },
      () => {
        wait(1s)
        send("other", "STATUS")
      },
    )
    expect checked == busy
  })
}

test "a check gives up on over a minute of commands, but not on one long save" {
  (save, commands, expected) = each((2s, 1_000, busy), (100s, 1, "SHOW 1.1 a"))
  with_server(() => {
    start_performance()
    log_in("other")
    set_disk_fault(:slow(save))
    send_ahead("desk", List.filled_by(commands, i => "GO 1.{i % 2 + 1}").join("\n"))
    expect first_line(send("other", "STATUS", 10m)) == expected
  })
}

test "a check gives up on a connection that leaves its replies unread, whose commands still run" {
  with_server(() => {
    _ = send("desk", "ADD α | {"a ".repeat(30_000)}")
    log_in("other")
    set_disk_fault(:slow(1s))
    send_ahead("desk", "ADD β | b\n{"LIST\n".repeat(5)}ADD γ | c")
    expect send("other", "LIST 3") == busy
    expect exchange("other", "FIND b\n", 100ms).ends_with("OK matches 1\n")

    _ = write_bytes_until("desk", "", 10s, reply => reply.bytes().ends_with("OK speech 3\n"))
    expect send("other", "LIST 3") == "CAPTION 3.1 γ | c\nOK speech 3"
  })
}

test "a check doesn't wait for half a line, a projector or a stranger" {
  unfinished = each("NEX", "x".repeat(64 << 10), "x".repeat(200_000))
  with_server(() => {
    for connection in ["other", "projector"] { log_in(connection) }
    expect send("projector", "WATCH\nNEXT") == "BLANK"
    for connection in ["other", "stranger"] {
      _ = exchange(connection, if connection == "other" { unfinished } else { "LOG" }, 1s)
    }

    expect exchange("desk", "STATUS\n", 100ms) == "BLANK\nOK preparing\n"
    word = if unfinished == "NEX" { "preparing" } else { "long" }
    expect send("other", "T").lines() is [reply] and reply.starts_with("ERR {word} ")
  })
}

// Two desks send these lines, whose first is a command, while a save holds them both up.
fn send_from_two_desks(lines: Str) -> List<Text> {
  for i in 0..2 { log_in("desk-{i}") }
  set_disk_fault(:slow(500ms))
  for i in 0..2 { send_ahead("desk-{i}", lines) }
  wait(2.2s)
  List.filled_by(2, i => exchange("desk-{i}", "", 1ms))
}

test "two desks' checks don't wait for each other" {
  with_server(() => {
    replies = send_from_two_desks("ADD α | a\nSTATUS\nFIND a\nLIST")
    expect replies.all(reply => reply.ends_with("OK speeches 2\n") and not reply.contains("ERR"))
  })
}

test "if each of two checks has a command behind it, one is refused at once, and the other is final" {
  with_server(() => {
    replies = send_from_two_desks("ADD α | a\nLIST\nADD β | b")
    expect replies.count(reply => reply.contains(busy) and reply.ends_with("OK speech 3\n")) == 1
    expect replies.count(reply => reply.contains("OK speeches 3\nCAPTION 4.1 β | b\n")) == 1
  })
}

type DeskNumber = Int where 0 <= it <= 2
type Request = add | list | find | slip | nothing
type Requests = List<Request> where 1 <= it.size <= 4
data Burst { desk: DeskNumber, requests: Requests, then_closes: Bool, then_pauses: Bool }
type Bursts = List<Burst> where it.size <= 5

// What was sent on one connection, and what has come back.
data Dialogue { added_before_lists: List<Int> = [], replies: Text = "" }

// The numbers that the listed speeches were given as their text, for each reply to a LIST.
fn listings(replies: Str) -> List<List<Int>?> {
  var found = List<List<Int>?>(), numbers = List<Int>()
  for line in replies.lines() {
    if line.cut_text(" | ").1?.to_int() is some(number) { numbers.push(number) }
    if line.starts_with("OK speeches") { found.push(numbers) }
    if line.starts_with("ERR busy") { found.push(none) }
    if line.starts_with("OK") or line.starts_with("ERR") { numbers.clear() }
  }

  found
}

test "whatever several desks send ahead, a LIST shows every earlier ADD that's ever carried out" (
  bursts: Bursts,
) {
  with_server(() => {
    for desk in 0..3 { log_in("desk-{desk}") }
    set_disk_fault(:slow(2s), optional: true)

    var dialogues = List.filled(3, Dialogue {}), added = 0
    for Burst { desk, requests, then_closes, then_pauses } in bursts {
      var lines = ""
      for request in requests {
        if request is :list { dialogues[desk].added_before_lists.push(added) }
        if request is :add { added += 1 }
        lines.add(match request {
          :add => "ADD α | {added}\n"
          :list => "LIST\n"
          :find => "FIND β\n"
          :slip => "NXET\n"
          :nothing => "\n"
        })
      }

      dialogues[desk].replies.add(exchange("desk-{desk}", lines, 1ms))
      if then_closes {
        close("desk-{desk}")
        log_in("desk-{desk}")
        dialogues[desk] = Dialogue {}
      }

      if then_pauses { wait(1.5s) }
    }

    // Nobody sends anything after this check, so it mustn't be refused.
    checked = send("desk", "LIST", 1m)
    wait(1m)
    [some(play)] = listings(send("desk", "LIST")) else panic("the play wasn't listed")
    expect listings(checked) == [play]

    for desk, dialogue in dialogues {
      rest = exchange("desk-{desk}", "", 1s)
      answers = listings(dialogue.replies + rest)
      expect answers.size == dialogue.added_before_lists.size
      for i, answer in answers {
        earlier = play.filter(number => number <= dialogue.added_before_lists[i])
        if answer is some(listed) { expect earlier.all(number => listed.has(number)) }
      }
    }
  })
}
