// What's kept and what's shown when the power or the disk fails.
import tasks
import server/scenarios { set_disk_fault, wait }
import ../samples { omen }
import ./harness {
  add_speeches, connect_projector, first_line, log_in, projected, refusal_of,
  restart_after_power_loss, send, start_performance, with_server,
}

with scenarios

// ## Edits

test "a speech is divided at its pauses, and survives a power failure" {
  with_server(() => {
    expect send("desk", "ADD ἰὼ ἰώ // τί φῶ; | Alas! // What can I say?") == """
      CAPTION 1.1 ἰὼ ἰώ | Alas! //
      CAPTION 1.2 τί φῶ; | What can I say?
      OK speech 1
      """

    restart_after_power_loss()
    expect send("later", "add α | a") == "CAPTION 2.1 α | a\nOK speech 2"
  })
}

test "a moved break survives a power failure, and is what the audience sees" {
  with_server(() => {
    add_speeches([omen])
    moved = send("desk", "BREAK 1.1 10")

    restart_after_power_loss()
    expect send("later", "LIST 1") == moved

    connect_projector()
    _ = send("later", "START")
    screen = "SHOW 1.1 I have the power to tell of the happy omen"
    expect first_line(send("later", "NEXT")) == screen
    for line in ["BREAK 1.1 9", "BREAK 4.1 1"] {
      expect send("later", line).starts_with("ERR performing")
    }

    expect projected() == "{screen}\n"
  })
}

// Sends an edit while anything may fail. `list` then has to get one of the two replies, and the one
// that the edit's own reply promised, if it promised either.
fn expect_whole_edit_or_none(edit_line: Str, list: Str, unedited: Str, edited: Str) {
  reply = simulate(() => send("desk", edit_line))

  log_in("later")
  listed = send("later", list)
  expect listed == edited or listed == unedited
  if reply.contains("OK") { expect listed == edited }
  if reply.starts_with("ERR unsaved") { expect listed == unedited }
}

test "whatever fails, an edit renumbers every speech or none, and a confirmed one is kept" {
  (edit_line, edited) = each(
    ("INSERT 1 ω | z", "CAPTION 1.1 ω | z\nCAPTION 2.1 α | a\nCAPTION 3.1 β | b\nOK speeches 3"),
    ("REMOVE 1", "CAPTION 1.1 β | b\nOK speeches 1"),
  )
  with_server(() => {
    add_speeches(["α | a", "β | b"])
    unedited = send("desk", "LIST")
    expect_whole_edit_or_none(edit_line, "LIST", unedited, edited)
  })
}

test "whatever fails, BREAK changes both captions or neither, and a confirmed one is kept" {
  with_server(() => {
    add_speeches([omen])
    moved = send("desk", "BREAK 1.1 10")
    unmoved = send("desk", "BREAK 1.1 5")
    expect_whole_edit_or_none("BREAK 1.1 10", "LIST 1", unmoved, moved)
  })
}

test "naming the break that's already there needs no room on the disk" {
  with_server(() => {
    add_speeches([omen])
    entered = send("desk", "LIST 1")
    set_disk_fault(:full)
    expect send("desk", "BREAK 1.1 9") == entered
    expect refusal_of("BREAK 1.1 10") == "unsaved"
  })
}

// ## Cues

test "after a power failure, the performance goes on from the same caption, and is reported whole" {
  with_server(() => {
    start_performance()
    _ = send("desk", "NEXT")
    before = send("desk", "GO 1.3")
    wait(5s)

    restart_after_power_loss()
    expect send("later", "STATUS") == before
    _ = send("later", "END")

    report = send("later", "REPORT")
    expect report.lines().map(line => line.cut(' ').0).join(" ") == "BEGAN PATH PATH PATH FAST OK"
    expect report.contains("PATH 0:00 next 1.1-1.1\nPATH 0:00 skip 1.3-1.3\n")
    expect report.contains("FAST 0:00 1.1 shown")
  })
}

// This runs many times, with a crash, a power loss or a disk fault at each write in turn.
test "whatever fails, a cue is shown and recorded or neither, and a confirmed one is kept" {
  with_server(() => {
    start_performance()
    reply = simulate(() => send("desk", "GO 1.2"))

    log_in("later")
    screen = first_line(send("later", "STATUS"))
    is_recorded = send("later", "REPORT").contains("skip 1.2-1.2")
    expect screen == if is_recorded { "SHOW 1.2 b" } else { "BLANK" }
    if reply.starts_with("SHOW") { expect is_recorded }
    if reply.starts_with("ERR unsaved") { expect not is_recorded }
  })
}

test "whatever fails, a caption that reached the projector is in the report" {
  with_server(() => {
    start_performance()
    connect_projector()
    (_, seen) = simulate(() => tasks.all(() => send("desk", "NEXT"), projected))

    log_in("later")
    if seen.starts_with("SHOW") { expect send("later", "REPORT").contains("next 1.1-1.1") }
  })
}

test "a cue that can't be saved isn't shown, and can be sent again" {
  with_server(() => {
    start_performance()
    connect_projector()

    set_disk_fault(:full)
    expect refusal_of("NEXT") == "unsaved"
    for search in ["FIND β", "HEAR v"] { expect send("desk", search).ends_with("OK matches 1") }
    expect first_line(send("desk", "STATUS")) == "BLANK"
    expect projected() == ""

    set_disk_fault(:ok)
    _ = send("desk", "NEXT")
    expect projected() == "SHOW 1.1 a\n"
  })
}
