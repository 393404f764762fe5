// Searching beside cues, edits and restarts.
import tasks
import server/scenarios { set_disk_fault }
import ../samples { choral_ode }
import ./harness {
  add_speeches, connect_projector, exchange, log_in, projected, restart_after_power_loss, send,
  start_performance, with_server,
}

with scenarios

test "a search changes neither the screen nor the record, even while another desk cues" {
  (verb, chorus, cry) = each(("FIND", "αιλινον ειπε", "οιμοι"), ("HEAR", "elinon ipe", "imi"))
  with_server(() => {
    add_speeches(choral_ode)
    _ = send("desk", "START")
    status = send("desk", "GO 1.1")
    report = send("desk", "REPORT")
    connect_projector("SHOW 1.1 Sing sorrow, sorrow,")
    log_in("prompter")

    expect send("desk", "{verb} {chorus}") == """
      MATCH 3.1 100 ahead αἴλινον αἴλινον εἰπέ, | Sing sorrow, sorrow, //
      MATCH 1.1 100 here αἴλινον αἴλινον εἰπέ, | Sing sorrow, sorrow, //
      OK matches 2
      """
    for words in [cry, "", "NEXT", "{cry}\rNEXT"] { _ = send("desk", "{verb} {words}") }
    expect send("desk", "STATUS") == status and send("desk", "REPORT") == report
    expect projected() == ""

    (found, _) = simulate(
      only: [],
      () => tasks.all(() => send("prompter", "{verb} {cry}"), () => send("desk", "NEXT")),
    )
    expect found == "MATCH 4.1 100 ahead οἴμοι. | Alas!\nOK matches 1"
    expect projected() == "SHOW 1.2 but let the good prevail.\n"
  })
}

test "HEAR searches the edited play, before and after a restart" {
  with_server(() => {
    add_speeches(choral_ode)
    expect send("desk", "REMOVE 2") == "OK"
    found = "MATCH 3.1 100 ahead οἴμοι. | Alas!\nOK matches 1"
    expect send("desk", "HEAR imi") == found
    expect send("desk", "HEAR pathi mathos") == "OK matches 0"

    restart_after_power_loss()
    expect send("later", "HEAR imi") == found
    expect send("later", "HEAR pathi mathos") == "OK matches 0"
  })
}

test "HEAR sees the play before an edit or after it, and never halfway" {
  with_server(() => {
    add_speeches(choral_ode)
    log_in("prompter")
    (found, _) = simulate(
      only: [],
      () => tasks.all(() => send("prompter", "HEAR imi"), () => send("desk", "REMOVE 2")),
    )
    expect [3, 4].any(n => found == "MATCH {n}.1 100 ahead οἴμοι. | Alas!\nOK matches 1")
  })
}

test "a search doesn't wait for a slow save" {
  search = each("FIND γ", "HEAR g")
  with_server(() => {
    start_performance()
    log_in("prompter")

    set_disk_fault(:slow(3s))
    expect exchange("desk", "NEXT\n", 1s) == ""
    expect exchange("prompter", "{search}\n", 1s) == "MATCH 1.3 100 ahead γ | c\nOK matches 1\n"
  })
}
