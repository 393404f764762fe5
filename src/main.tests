// These tests run the real main on a simulated network, disk and clock.
import tasks
import server/scenarios { checkpoint, send_sigterm, set_disk_fault, wait, write_bytes }
import ./samples { choral_ode, omen }
import ./scenes/harness {
  add_speeches, connect_projector, exchange, first_line, log_in, projected, refusal_of,
  restart_after_power_loss, send, start_performance, token, with_server,
}

with scenarios

test "a stranger is disconnected, and their later lines aren't run" {
  with_server(() => {
    opening = each("LOGIN wrong", "LOGIN", "", "WATCH", "ADD α | a", token)
    reply = write_bytes("stranger", "{opening}\nADD α | a\n", 10s)
    expect reply.bytes() == "ERR login begin with LOGIN and the operator's token\n"
    expect reply.is_closed()
    expect send("desk", "ADD α | a").ends_with("OK speech 1")
  })
}

test "the operator stays connected through slips and a long interval" {
  with_server(() => {
    expect refusal_of("NXET") == "unknown"
    expect refusal_of("ADD α | a\rOK") == "text"
    expect exchange("desk", [0xff, '\n'], 1s).starts_with("ERR text")
    expect refusal_of("ADD α | {"a ".repeat(33_000)}") == "long"
    expect send("desk", " ") == ""
    wait(2h)
    expect send("desk", "ADD α | a\r").ends_with("OK speech 1")
  })
}

test "a line may have 64 KiB, and no part of a longer one is carried out" {
  with_server(() => {
    add_speeches(["one | one", "two | two"])
    _ = send("desk", "START")
    expect first_line(send("desk", "NEXT{" ".repeat(65_532)}")) == "SHOW 1.1 one"

    spaces = " ".repeat(65_536)
    for line in ["NEXT{" ".repeat(65_533)}", "{spaces}NEXT", "{spaces}WATCH"] {
      expect send("desk", line) == "ERR long the line is too long, so split the speech"
    }

    expect send("desk", "STATUS") == "SHOW 1.1 one\nCOMING 2.1 two | two\nOK performance 1"
  })
}

test "speeches that are added at once get different numbers" {
  with_server(() => {
    for i in 0..3 { log_in("desk-{i}") }
    replies = simulate(only: [], () => tasks.map_index(3, i => send("desk-{i}", "ADD α | a")))
    expect replies.sorted() == [1, 2, 3].map(n => "CAPTION {n}.1 α | a\nOK speech {n}")
  })
}

test "cues that are sent at once each advance by one caption" {
  with_server(() => {
    start_performance()
    for i in 0..3 { log_in("desk-{i}") }
    replies = simulate(only: [], () => tasks.map_index(3, i => send("desk-{i}", "NEXT")))
    expect replies.map(reply => first_line(reply)).sorted()
      == ["SHOW 1.1 a", "SHOW 1.2 b", "SHOW 1.3 c"]
  })
}

test "a performance can't start just as its only speech is removed" {
  with_server(() => {
    log_in("other")
    _ = send("desk", "ADD α | a")
    (started, removed) = simulate(
      only: [],
      () => tasks.all(() => send("desk", "START"), () => send("other", "REMOVE 1")),
    )
    expect (started.ends_with("OK performance 1") and removed.starts_with("ERR performing"))
      or (started.starts_with("ERR no_play") and removed == "OK")
  })
}

test "a projector is told of each change to the screen, and of nothing else" {
  with_server(() => {
    connect_projector()
    start_performance()
    wait(1h)
    for line in ["NEXT", "GO 1.1", "GO 9", "BLANK", "BLANK", "GO 1.3"] { _ = send("desk", line) }
    expect projected() == "SHOW 1.1 a\nBLANK\nSHOW 1.3 c\n"

    log_in("latecomer")
    expect send("latecomer", "watch") == "SHOW 1.3 c"
    expect send("latecomer", "BACK") == ""

    _ = send("desk", "END")
    expect projected() == "BLANK\n"
  })
}

test "a projector goes on after it has sent more than a line can hold" {
  with_server(() => {
    start_performance()
    connect_projector()
    _ = send("projector", "x".repeat(70_000))
    _ = send("desk", "NEXT")
    expect projected() == "SHOW 1.1 a\n"
  })
}

data Noise { bytes: List<u8>, fills_a_line: Bool, ends_line: Bool }
type Noises = List<Noise> where it.size <= 3

test "whatever a projector sends, it's told of each cue and of nothing else" (noises: Noises) {
  with_server(() => {
    start_performance()
    connect_projector()
    for noise in noises {
      padding = "x".repeat(if noise.fills_a_line { 64 << 10 } else { 0 })
      sent = concat([noise.bytes, padding, if noise.ends_line { "\n" } else { "" }])
      expect exchange("projector", sent, 1s) == ""

      screen = first_line(send("desk", "NEXT"))
      expect projected() == "{screen}\n"
    }
  })
}

test "a search changes neither the screen nor the record, even while another desk cues" {
  (verb, chorus, cry) = each(("FIND", "αιλινον ειπε", "οιμοι"), ("HEAR", "elinon ipe", "imi"))
  with_server(() => {
    add_speeches(choral_ode)
    _ = send("desk", "START")
    status = send("desk", "GO 1.1")
    report = send("desk", "REPORT")
    connect_projector("SHOW 1.1 Sing sorrow, sorrow,")
    log_in("prompter")

    expect send("desk", "{verb} {chorus}") == """
      MATCH 3.1 100 ahead αἴλινον αἴλινον εἰπέ, | Sing sorrow, sorrow, //
      MATCH 1.1 100 here αἴλινον αἴλινον εἰπέ, | Sing sorrow, sorrow, //
      OK matches 2
      """
    for words in [cry, "", "NEXT", "{cry}\rNEXT"] { _ = send("desk", "{verb} {words}") }
    expect send("desk", "STATUS") == status and send("desk", "REPORT") == report
    expect projected() == ""

    (found, _) = simulate(
      only: [],
      () => tasks.all(() => send("prompter", "{verb} {cry}"), () => send("desk", "NEXT")),
    )
    expect found == "MATCH 4.1 100 ahead οἴμοι. | Alas!\nOK matches 1"
    expect projected() == "SHOW 1.2 but let the good prevail.\n"
  })
}

test "HEAR searches the edited play, before and after a restart" {
  with_server(() => {
    add_speeches(choral_ode)
    expect send("desk", "REMOVE 2") == "OK"
    found = "MATCH 3.1 100 ahead οἴμοι. | Alas!\nOK matches 1"
    expect send("desk", "HEAR imi") == found
    expect send("desk", "HEAR pathi mathos") == "OK matches 0"

    restart_after_power_loss()
    expect send("later", "HEAR imi") == found
    expect send("later", "HEAR pathi mathos") == "OK matches 0"
  })
}

test "HEAR sees the play before an edit or after it, and never halfway" {
  with_server(() => {
    add_speeches(choral_ode)
    log_in("prompter")
    (found, _) = simulate(
      only: [],
      () => tasks.all(() => send("prompter", "HEAR imi"), () => send("desk", "REMOVE 2")),
    )
    expect [3, 4].any(n => found == "MATCH {n}.1 100 ahead οἴμοι. | Alas!\nOK matches 1")
  })
}

test "a search doesn't wait for a slow save" {
  search = each("FIND γ", "HEAR g")
  with_server(() => {
    start_performance()
    log_in("prompter")

    set_disk_fault(:slow(3s))
    expect exchange("desk", "NEXT\n", 1s) == ""
    expect exchange("prompter", "{search}\n", 1s) == "MATCH 1.3 100 ahead γ | c\nOK matches 1\n"
  })
}

test "a search is refused in terms of words or of sounds" {
  with_server(() => {
    expect send("desk", "FIND") == "ERR words search for between 1 and 20 words"
    expect send("desk", "HEAR") == "ERR words search for between 1 and 100 sounds"
  })
}

test "a break that can't be moved is refused with the reason" {
  with_server(() => {
    add_speeches([omen])
    _ = send("desk", "ADD α // β | a b // c")
    for (line, reason) in [
      ("BREAK 1.2 1", "that caption is its speech's last, so no break follows it"),
      ("BREAK 2.1 1", "that break is at a dramatic pause, and no caption may run past one"),
      ("BREAK 1.1 0", "one of the two captions would have no translated words"),
      ("BREAK 1.1 1", "one of the two captions would have over 60 characters"),
    ] {
      expect send("desk", line) == "ERR break {reason}"
    }
  })
}

test "two operators who move a caption's two ends at once can't leave it too wide" {
  with_server(() => {
    log_in("other")
    (side, middle) = ("o".repeat(40), "m".repeat(54))
    entered = send("desk", "ADD α β γ δ ε | {side} aaaa {middle} bbbb {side}")
    expect entered.contains("CAPTION 1.2 γ | {middle}\n")
    replies = simulate(
      only: [],
      () => tasks.all(() => send("desk", "BREAK 1.1 1"), () => send("other", "BREAK 1.2 2")),
    )

    // If the desk goes first, the other names the break that's already there.
    listed = send("desk", "LIST 1")
    expect replies.1 == listed
    if replies.0.starts_with("ERR break") {
      expect listed.contains("CAPTION 1.2 γ δ | {middle} bbbb\n")
    } else {
      expect replies.0 == listed and listed.contains("CAPTION 1.2 β γ | aaaa {middle}\n")
    }
  })
}

test "a projector doesn't show a cue that's still on its way to the disk" {
  with_server(() => {
    start_performance()
    connect_projector()

    set_disk_fault(:slow(3s))
    (reply, meanwhile) = tasks.all(() => send("desk", "NEXT"), projected)
    expect meanwhile == ""
    expect first_line(reply) == "SHOW 1.1 a"
    expect projected() == "SHOW 1.1 a\n"
  })
}

test "a shutdown doesn't wait for an idle client" {
  with_server(() => {
    connect_projector()
    expect send("desk", "DANCE") == "ERR unknown there's no such command"
    since = checkpoint()
    send_sigterm()
    expect since.exit_codes() == [0]
    elapsed_ms = checkpoint().at - since.at
    expect elapsed_ms < 1000
  })
}
