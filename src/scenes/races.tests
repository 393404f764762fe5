// Several operators send commands at once.
import tasks
import server/scenarios
import ./harness { first_line, log_in, send, start_performance, with_server }

with scenarios

test "speeches that are added at once get different numbers" {
  with_server(() => {
    for i in 0..3 { log_in("desk-{i}") }
    replies = simulate(only: [], () => tasks.map_index(3, i => send("desk-{i}", "ADD α | a")))
    expect replies.sorted() == [1, 2, 3].map(n => "CAPTION {n}.1 α | a\nOK speech {n}")
  })
}

test "cues that are sent at once each advance by one caption" {
  with_server(() => {
    start_performance()
    for i in 0..3 { log_in("desk-{i}") }
    replies = simulate(only: [], () => tasks.map_index(3, i => send("desk-{i}", "NEXT")))
    expect replies.map(reply => first_line(reply)).sorted()
      == ["SHOW 1.1 a", "SHOW 1.2 b", "SHOW 1.3 c"]
  })
}

test "a performance can't start just as its only speech is removed" {
  with_server(() => {
    log_in("other")
    _ = send("desk", "ADD α | a")
    (started, removed) = simulate(
      only: [],
      () => tasks.all(() => send("desk", "START"), () => send("other", "REMOVE 1")),
    )
    expect (started.ends_with("OK performance 1") and removed.starts_with("ERR performing"))
      or (started.starts_with("ERR no_play") and removed == "OK")
  })
}

test "two operators who move a caption's two ends at once can't leave it too wide" {
  with_server(() => {
    log_in("other")
    (side, middle) = ("o".repeat(40), "m".repeat(54))
    entered = send("desk", "ADD α β γ δ ε | {side} aaaa {middle} bbbb {side}")
    expect entered.contains("CAPTION 1.2 γ | {middle}\n")
    replies = simulate(
      only: [],
      () => tasks.all(() => send("desk", "BREAK 1.1 1"), () => send("other", "BREAK 1.2 2")),
    )

    // If the desk goes first, the other names the break that's already there.
    listed = send("desk", "LIST 1")
    expect replies.1 == listed
    if replies.0.starts_with("ERR break") {
      expect listed.contains("CAPTION 1.2 γ δ | {middle} bbbb\n")
    } else {
      expect replies.0 == listed and listed.contains("CAPTION 1.2 β γ | aaaa {middle}\n")
    }
  })
}
