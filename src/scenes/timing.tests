// The recorded times match the screen's, when the clock is corrected or a save is slow.
import sim
import tasks
import server/scenarios { checkpoint, move_clock, set_disk_fault, wait }
import ./harness { connect_projector, log_in, send, start_performance, with_server }

with scenarios

// Even with no added delay, a scene's calls take a millisecond or two.
fn to_nearest_10(ms: Int) -> Int { (ms + 5) / 10 * 10 }

// The position and the time shown of each caption that the report says was too fast.
fn reported_fast() -> List<Text> {
  report = send("desk", "REPORT")
  report.lines().filter_map(line => {
    ["FAST", _, position, "shown", time, ..] = line.words().list() else return none
    ms = time.trim_suffix("ms").to_int() else panic("a time is a number")
    "{position} {to_nearest_10(ms)}ms"
  })
}

// Two operators each send a line, `gap` apart, however long the first takes to be answered.
fn send_apart(first: Str, gap: Duration, second: Str) {
  log_in("other")
  _ = tasks.all(
    () => send("desk", first),
    () => {
      wait(gap)
      send("other", second)
    },
  )
}

// ## A clock that is corrected

test "captions that follow a small correction of the clock keep their time on the screen" {
  with_server(() => {
    start_performance()
    move_clock(-30s)
    for line in ["NEXT", "NEXT", "NEXT", "END"] {
      _ = send("desk", line)
      wait(5s)
    }

    expect not send("desk", "REPORT").contains("FAST")
  })
}

test "a BLANK that follows a small correction of the clock ends its caption's time" {
  sim.set_max_delay(0ms)
  with_server(() => {
    start_performance()
    move_clock(-30s)
    send_apart("NEXT", 200ms, "BLANK")
    expect reported_fast() == ["1.1 200ms"]
  })
}

test "whichever command takes a caption down after the clock is set back, the time is right" {
  sim.set_max_delay(0ms)
  (line, correction) = (each("NEXT", "BACK", "GO 1.1", "BLANK", "END"), each(-30s, -2m))
  with_server(() => {
    start_performance()
    move_clock(correction)
    send_apart("GO 1.2", 200ms, line)
    expect reported_fast() == ["1.2 200ms"]
  })
}

type Correction = Int where 5 <= it <= 120  // in seconds, and longer than any showing
type ClockMove = stays | back(Correction) | forward(Correction)
data Showing { is_brief: Bool, clock: ClockMove }
type Showings = List<Showing> where it.size <= 6

// Nothing can be said of a caption while the clock jumps past it, so that one isn't listed.
test "however the clock is corrected, the other captions are timed as by a stopwatch" (
  showings: Showings,
) {
  with_server(() => {
    start_performance()
    var brief = List<Text>()
    for i, showing in showings {
      position = "1.{i % 3 + 1}"
      _ = send("desk", "GO {position}")
      match showing.clock {
        :stays => if showing.is_brief { brief.push(position) }
        :back(seconds) => move_clock(-seconds * 1s)
        :forward(seconds) => move_clock(seconds * 1s)
      }

      wait(if showing.is_brief { 500ms } else { 2s })
    }

    _ = send("desk", "END")
    report = send("desk", "REPORT")
    too_fast = report.lines().filter(line => line.starts_with("FAST"))
    expect too_fast.map(line => copy line.words().list()[2]) == brief
  })
}

// ## A slow save

test "a cue that waits for a slow save doesn't cut short the caption before it" {
  sim.set_max_delay(0ms)
  with_server(() => {
    start_performance()
    connect_projector()

    set_disk_fault(:slow(3s))
    _ = tasks.all(
      () => send_apart("NEXT", 100ms, "NEXT"),
      () => {
        expect send("projector", "") == "SHOW 1.1 a"
        appeared = checkpoint()
        expect send("projector", "") == "SHOW 1.2 b"
        expect to_nearest_10(checkpoint().at - appeared.at) == 3_000
      },
    )
    expect reported_fast() == []
  })
}

test "whichever command waits its turn, and for however long, it's timed as its own save begins" {
  sim.set_max_delay(0ms)
  (line, gap) = (each("NEXT", "BACK", "GO 1.1", "BLANK", "END"), each(1ms, 1.5s, 2.999s))
  with_server(() => {
    widest = "b".repeat(60)  // This needs longer than a save takes, so the report gives its time.
    _ = send("desk", "ADD α // β // γ | a // {widest} // c")
    _ = send("desk", "START")

    set_disk_fault(:slow(3s))
    send_apart("GO 1.2", gap, line)
    expect reported_fast() == ["1.2 3000ms"]
  })
}
