// STATUS, LIST and REPORT are final for the commands that other connections have sent.
import tasks
import server/scenarios { close, set_disk_fault, wait, write_bytes_until }
import ../samples { omen }
import ./harness {
  add_speeches, connect_projector, exchange, first_line, log_in, projected, send, start_performance,
  with_server,
}

with scenarios

const busy = "ERR busy the server is too busy, so try again"

fn add_four() {
  add_speeches(["one | one", "two | two", "three | three", "four | four"])
}

// Sends lines without waiting for their replies.
fn send_ahead(connection: Str, lines: Str) { _ = exchange(connection, "{lines}\n", 1ms) }

// ## Waiting for commands

test "an operator who gives up on a slow cue and reconnects is told that it was made" {
  with_server(() => {
    start_performance()
    set_disk_fault(:slow(3s))
    expect exchange("desk", "NEXT\n", 1s) == ""
    close("desk")

    log_in("later")
    expect first_line(send("later", "STATUS")) == "SHOW 1.1 a"
  })
}

test "whichever command had no reply, what a check then says is final" {
  (is_performing, command) = each(
    (false, "ADD ω | z"),
    (false, "INSERT 1 ω | z"),
    (false, "REPLACE 1 ω | z"),
    (false, "REMOVE 1"),
    (false, "BREAK 2.1 10"),
    (false, "START"),
    (true, "NEXT"),
    (true, "BLANK"),
    (true, "END"),
  )
  check = each("STATUS", "LIST", "LIST 1", "REPORT")
  with_server(() => {
    start_performance()
    _ = send("desk", if is_performing { "NEXT" } else { "END" })
    if command.starts_with("BREAK") { add_speeches([omen]) }
    log_in("other")

    set_disk_fault(:slow(3s))
    expect exchange("desk", "{command}\n", 1s) == ""
    at_once = send("other", check)
    wait(1m)
    expect at_once != "" and at_once == send("other", check)
  })
}

test "LIST is final for a second REMOVE that a closed connection left behind" {
  writes = each(["REMOVE 4", "REMOVE 1"][..], ["REMOVE 4\nREMOVE 1"][..])
  with_server(() => {
    add_four()
    set_disk_fault(:slow(2s))
    for lines in writes {
      send_ahead("desk", lines)
      wait(500ms)
    }

    close("desk")

    log_in("later")
    listed = send("later", "LIST")
    expect listed == "CAPTION 1.1 two | two\nCAPTION 2.1 three | three\nOK speeches 2"
      or listed
        == "CAPTION 1.1 one | one\nCAPTION 2.1 two | two\nCAPTION 3.1 three | three\nOK speeches 3"
    wait(5s)
    expect send("later", "LIST") == listed
  })
}

test "no old NEXT replaces the caption that an operator chose after STATUS" {
  with_server(() => {
    add_four()
    _ = send("desk", "START")
    connect_projector()
    log_in("other")

    set_disk_fault(:slow(2s))
    send_ahead("desk", "NEXT\nNEXT\nNEXT")
    wait(500ms)
    expect first_line(send("other", "STATUS")) == "SHOW 3.1 three"
    expect first_line(send("other", "GO 2")) == "SHOW 2.1 two"
    wait(1m)
    expect projected() == "SHOW 1.1 one\nSHOW 2.1 two\nSHOW 3.1 three\nSHOW 2.1 two\n"
  })
}

test "each kind of check waits for all the commands that were sent, on a very slow disk" {
  check = each("STATUS", "LIST", " list 5", "REPORT")
  with_server(() => {
    add_four()
    log_in("other")
    set_disk_fault(:slow(8s))
    send_ahead("desk", "ADD α | a")
    send_ahead("desk", "FIND a\nADD β | b\nSTART\nGO 5\nNEXT")

    at_once = send("other", check, 1m)
    wait(1m)
    expect at_once.contains("OK") and at_once == send("other", check)
  })
}

// ## What doesn't wait

test "a cue and a search don't wait for a check that's waiting" {
  with_server(() => {
    start_performance()
    for connection in ["checker", "prompter"] { log_in(connection) }
    set_disk_fault(:slow(2s))
    send_ahead("desk", "GO 1.1\nGO 1.2\n".repeat(10))
    send_ahead("checker", "STATUS")

    expect exchange("prompter", "FIND γ\n", 100ms).ends_with("OK matches 1\n")
    expect exchange("prompter", "GO 1.3\nSTATUS\n", 4s).starts_with("SHOW 1.3 c\n")
  })
}

test "a check doesn't wait for half a line, a projector or a stranger" {
  unfinished = each("NEX", "x".repeat(64 << 10), "x".repeat(200_000))
  with_server(() => {
    for connection in ["other", "projector"] { log_in(connection) }
    expect send("projector", "WATCH\nNEXT") == "BLANK"
    for connection in ["other", "stranger"] {
      _ = exchange(connection, if connection == "other" { unfinished } else { "LOG" }, 1s)
    }

    expect exchange("desk", "STATUS\n", 100ms) == "BLANK\nOK preparing\n"
    word = if unfinished == "NEX" { "preparing" } else { "long" }
    expect send("other", "T").lines() is [reply] and reply.starts_with("ERR {word} ")
  })
}

// ## Giving up

test "a check gives up on a connection that keeps sending" {
  with_server(() => {
    start_performance()
    log_in("other")
    set_disk_fault(:slow(1s))
    (_, checked) = tasks.all(
      () => {
        for _ in 0..40 {
          send_ahead("desk", "GO 1.1\nGO 1.2")
          wait(300ms)
        }
      },
      () => {
        wait(1s)
        send("other", "STATUS")
      },
    )
    expect checked == busy
  })
}

test "a check gives up on over a minute of commands, but not on one long save" {
  (save, commands, expected) = each((2s, 1_000, busy), (100s, 1, "SHOW 1.1 a"))
  with_server(() => {
    start_performance()
    log_in("other")
    set_disk_fault(:slow(save))
    send_ahead("desk", List.filled_by(commands, i => "GO 1.{i % 2 + 1}").join("\n"))
    expect first_line(send("other", "STATUS", 10m)) == expected
  })
}

test "a check gives up on a connection that leaves its replies unread, whose commands still run" {
  with_server(() => {
    _ = send("desk", "ADD α | {"a ".repeat(30_000)}")
    log_in("other")
    set_disk_fault(:slow(1s))
    send_ahead("desk", "ADD β | b\n{"LIST\n".repeat(5)}ADD γ | c")
    expect send("other", "LIST 3") == busy
    expect exchange("other", "FIND b\n", 100ms).ends_with("OK matches 1\n")

    _ = write_bytes_until("desk", "", 10s, reply => reply.bytes().ends_with("OK speech 3\n"))
    expect send("other", "LIST 3") == "CAPTION 3.1 γ | c\nOK speech 3"
  })
}

// ## Several checks at once

// Two desks send these lines, whose first is a command, while a save holds them both up.
fn send_from_two_desks(lines: Str) -> List<Text> {
  for i in 0..2 { log_in("desk-{i}") }
  set_disk_fault(:slow(500ms))
  for i in 0..2 { send_ahead("desk-{i}", lines) }
  wait(2.2s)
  List.filled_by(2, i => exchange("desk-{i}", "", 1ms))
}

test "two desks' checks don't wait for each other" {
  with_server(() => {
    replies = send_from_two_desks("ADD α | a\nSTATUS\nFIND a\nLIST")
    expect replies.all(reply => reply.ends_with("OK speeches 2\n") and not reply.contains("ERR"))
  })
}

test "if each of two checks has a command behind it, one is refused at once, and the other is final" {
  with_server(() => {
    replies = send_from_two_desks("ADD α | a\nLIST\nADD β | b")
    expect replies.count(reply => reply.contains(busy) and reply.ends_with("OK speech 3\n")) == 1
    expect replies.count(reply => reply.contains("OK speeches 3\nCAPTION 4.1 β | b\n")) == 1
  })
}

type DeskNumber = Int where 0 <= it <= 2
type Request = add | list | find | slip | nothing
type Requests = List<Request> where 1 <= it.size <= 4
data Burst { desk: DeskNumber, requests: Requests, then_closes: Bool, then_pauses: Bool }
type Bursts = List<Burst> where it.size <= 5

// What was sent on one connection, and what has come back.
data Dialogue { added_before_lists: List<Int> = [], replies: Text = "" }

// The numbers that the listed speeches were given as their text, for each reply to a LIST.
fn listings(replies: Str) -> List<List<Int>?> {
  var found = List<List<Int>?>(), numbers = List<Int>()
  for line in replies.lines() {
    if line.cut_text(" | ").1?.to_int() is some(number) { numbers.push(number) }
    if line.starts_with("OK speeches") { found.push(numbers) }
    if line.starts_with("ERR busy") { found.push(none) }
    if line.starts_with("OK") or line.starts_with("ERR") { numbers.clear() }
  }

  found
}

test "whatever several desks send ahead, a LIST shows every earlier ADD that's ever carried out" (
  bursts: Bursts,
) {
  with_server(() => {
    for desk in 0..3 { log_in("desk-{desk}") }
    set_disk_fault(:slow(2s), optional: true)

    var dialogues = List.filled(3, Dialogue {}), added = 0
    for Burst { desk, requests, then_closes, then_pauses } in bursts {
      var lines = ""
      for request in requests {
        if request is :list { dialogues[desk].added_before_lists.push(added) }
        if request is :add { added += 1 }
        lines.add(match request {
          :add => "ADD α | {added}\n"
          :list => "LIST\n"
          :find => "FIND β\n"
          :slip => "NXET\n"
          :nothing => "\n"
        })
      }

      dialogues[desk].replies.add(exchange("desk-{desk}", lines, 1ms))
      if then_closes {
        close("desk-{desk}")
        log_in("desk-{desk}")
        dialogues[desk] = Dialogue {}
      }

      if then_pauses { wait(1.5s) }
    }

    // Nobody sends anything after this check, so it mustn't be refused.
    checked = send("desk", "LIST", 1m)
    wait(1m)
    [some(play)] = listings(send("desk", "LIST")) else panic("the play wasn't listed")
    expect listings(checked) == [play]

    for desk, dialogue in dialogues {
      rest = exchange("desk-{desk}", "", 1s)
      answers = listings(dialogue.replies + rest)
      expect answers.size == dialogue.added_before_lists.size
      for i, answer in answers {
        earlier = play.filter(number => number <= dialogue.added_before_lists[i])
        if answer is some(listed) { expect earlier.all(number => listed.has(number)) }
      }
    }
  })
}
