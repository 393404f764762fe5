// A connection's life: logging in, the lines that it may send, their refusals, and a shutdown.
import server/scenarios { checkpoint, send_sigterm, wait, write_bytes }
import ../samples { omen }
import ./harness {
  add_speeches, connect_projector, exchange, first_line, refusal_of, send, token, with_server,
}

with scenarios

test "a stranger is disconnected, and their later lines aren't run" {
  with_server(() => {
    opening = each("LOGIN wrong", "LOGIN", "", "WATCH", "ADD α | a", token)
    reply = write_bytes("stranger", "{opening}\nADD α | a\n", 10s)
    expect reply.bytes() == "ERR login begin with LOGIN and the operator's token\n"
    expect reply.is_closed()
    expect send("desk", "ADD α | a").ends_with("OK speech 1")
  })
}

test "the operator stays connected through slips and a long interval" {
  with_server(() => {
    expect refusal_of("NXET") == "unknown"
    expect refusal_of("ADD α | a\rOK") == "text"
    expect exchange("desk", [0xff, '\n'], 1s).starts_with("ERR text")
    expect refusal_of("ADD α | {"a ".repeat(33_000)}") == "long"
    expect send("desk", " ") == ""
    wait(2h)
    expect send("desk", "ADD α | a\r").ends_with("OK speech 1")
  })
}

test "a line may have 64 KiB, and no part of a longer one is carried out" {
  with_server(() => {
    add_speeches(["one | one", "two | two"])
    _ = send("desk", "START")
    expect first_line(send("desk", "NEXT{" ".repeat(65_532)}")) == "SHOW 1.1 one"

    spaces = " ".repeat(65_536)
    for line in ["NEXT{" ".repeat(65_533)}", "{spaces}NEXT", "{spaces}WATCH"] {
      expect send("desk", line) == "ERR long the line is too long, so split the speech"
    }

    expect send("desk", "STATUS") == "SHOW 1.1 one\nCOMING 2.1 two | two\nOK performance 1"
  })
}

test "a search is refused in terms of words or of sounds" {
  with_server(() => {
    expect send("desk", "FIND") == "ERR words search for between 1 and 20 words"
    expect send("desk", "HEAR") == "ERR words search for between 1 and 100 sounds"
  })
}

test "a break that can't be moved is refused with the reason" {
  with_server(() => {
    add_speeches([omen])
    _ = send("desk", "ADD α // β | a b // c")
    for (line, reason) in [
      ("BREAK 1.2 1", "that caption is its speech's last, so no break follows it"),
      ("BREAK 2.1 1", "that break is at a dramatic pause, and no caption may run past one"),
      ("BREAK 1.1 0", "one of the two captions would have no translated words"),
      ("BREAK 1.1 1", "one of the two captions would have over 60 characters"),
    ] {
      expect send("desk", line) == "ERR break {reason}"
    }
  })
}

test "a shutdown doesn't wait for an idle client" {
  with_server(() => {
    connect_projector()
    expect send("desk", "DANCE") == "ERR unknown there's no such command"
    since = checkpoint()
    send_sigterm()
    expect since.exit_codes() == [0]
    elapsed_ms = checkpoint().at - since.at
    expect elapsed_ms < 1000
  })
}
