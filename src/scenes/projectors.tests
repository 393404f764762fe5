// What a projector is sent, and when.
import tasks
import server/scenarios { set_disk_fault, wait }
import ./harness {
  connect_projector, exchange, first_line, log_in, projected, send, start_performance, with_server,
}

with scenarios

test "a projector is told of each change to the screen, and of nothing else" {
  with_server(() => {
    connect_projector()
    start_performance()
    wait(1h)
    for line in ["NEXT", "GO 1.1", "GO 9", "BLANK", "BLANK", "GO 1.3"] { _ = send("desk", line) }
    expect projected() == "SHOW 1.1 a\nBLANK\nSHOW 1.3 c\n"

    log_in("latecomer")
    expect send("latecomer", "watch") == "SHOW 1.3 c"
    expect send("latecomer", "BACK") == ""

    _ = send("desk", "END")
    expect projected() == "BLANK\n"
  })
}

test "a projector goes on after it has sent more than a line can hold" {
  with_server(() => {
    start_performance()
    connect_projector()
    _ = send("projector", "x".repeat(70_000))
    _ = send("desk", "NEXT")
    expect projected() == "SHOW 1.1 a\n"
  })
}

data Noise { bytes: List<u8>, fills_a_line: Bool, ends_line: Bool }
type Noises = List<Noise> where it.size <= 3

test "whatever a projector sends, it's told of each cue and of nothing else" (noises: Noises) {
  with_server(() => {
    start_performance()
    connect_projector()
    for noise in noises {
      padding = "x".repeat(if noise.fills_a_line { 64 << 10 } else { 0 })
      sent = concat([noise.bytes, padding, if noise.ends_line { "\n" } else { "" }])
      expect exchange("projector", sent, 1s) == ""

      screen = first_line(send("desk", "NEXT"))
      expect projected() == "{screen}\n"
    }
  })
}

test "a projector doesn't show a cue that's still on its way to the disk" {
  with_server(() => {
    start_performance()
    connect_projector()

    set_disk_fault(:slow(3s))
    (reply, meanwhile) = tasks.all(() => send("desk", "NEXT"), projected)
    expect meanwhile == ""
    expect first_line(reply) == "SHOW 1.1 a"
    expect projected() == "SHOW 1.1 a\n"
  })
}
