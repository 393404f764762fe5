// Handles one connection. A change gets its reply only once it's on disk.
import cores
import error
import net
import tasks
import server/auth_throttle
import server/config
import server/listener
import server/rules
import server/saved_state
import server/slots
import ./commands
import ./protocol { max_line_size }
import ./queries
import ./record
import ./rejection { Rejection }
import ./replies
import ./roll_call
import ./state { State, database }

const max_login_size = 1_024

pub const options: listener.Options = listener.Options {
  shutdown_timeout: 4s,
  files_per_connection: 0,
  memory_per_connection: 2 * max_line_size,
}

pub fn handle_connection(edit connection: listener.Connection, tokens: config.Tokens) {
  // Nothing is read from the play or done to it without the operator's token.
  claim before converse(_) { auth_throttle.verify_token_text returned :valid(_) }

  connection.mark_idle()  // A shutdown doesn't wait for a connection that is between requests.
  line = connection.read_line(max_login_size)
  token = protocol.parse_login(line) else return connection.send(replies.refusal(:login))
  match auth_throttle.verify_token_text(connection.socket, token, tokens) {
    :invalid => connection.send(replies.refusal(:login))
    :try_later => connection.send(replies.refusal(:busy))
    :valid(_) => converse(edit connection)
  }
}

fn converse(edit connection: listener.Connection) {
  // A check is never answered unless the roll call that it has just made was final.
  claim before respond(line) {
    if protocol.kind_of(line) is :check { last roll_call.Member.call_roll returned true }
  }

  connection.idle_timeout = forever  // An interval can be long. TCP keepalive drops a dead client.
  answer_until_watch(edit connection)
  project(edit connection)
}

// No slip of the operator's closes the connection, since it may come in the middle of a show.
fn answer_until_watch(edit connection: listener.Connection) {
  // Returning takes the connection off the roll. A projector has to be off it, since it answers no
  // roll call, and every check would wait for it.
  member = roll_call.join()
  connection.send("OK\n")
  loop {
    connection.mark_idle()
    line = member.read_line(edit connection) catch :too_long {
      member.skip_long_line(edit connection)
      connection.send(replies.refusal(:long))
      continue
    }

    match protocol.kind_of(line) {
      :blank => continue
      :watch => return
      :check => {
        is_final = member.call_roll(edit connection)
        if not is_final {
          connection.send(replies.refusal(:busy))
          continue
        }
      }
      :search | :command | :unknown | :not_text => {}
    }

    connection.send(member.while_working(() => respond(line)))
  }
}

// Sends what the audience should see, and again whenever that changes. Whatever is typed at a
// projector is ignored. One that stops reading is still sent each change until the network's
// buffers are full, which can take hundreds of cues, and only misses the changes after that.
fn project(edit connection: listener.Connection) {
  // A projector is sent nothing but the screen that it has just read from the database.
  claim before listener.Connection.send(_, sent) {
    last saved_state.Database<State>.state returned state
      and sent == replies.screen_line(state.stage.screen())
  }

  var last_sent = ""
  loop {
    connection.skip(connection.buffered_size())
    screen = database.state().stage.screen()
    line = replies.screen_line(screen)
    if line != last_sent { connection.send(line) }
    last_sent = line

    news = database.watch(state => state.stage.screen() != screen) catch e {
      Log.line("can't watch the screen: {e}")
      fail listener.EndReason.aborted
    }

    connection.mark_idle()
    _ = connection.wait_for_input_or(news.key, forever, () => news.is_due())
  }
}

// A request that runs out of memory is stopped by itself, and doesn't cost the operator their
// connection.
fn respond(line: [u8]) -> Text {
  tasks.isolated(() => carry_out(protocol.parse(line))) catch e {
    match e {
      tasks.StopReport(stop) => {
        if stop.reason is :panic { panic("a request panicked") }
        replies.refusal(if stop.had_side_effect { :unsure } else { :busy })
      }
      Rejection(reason) => replies.refusal(reason)
      error.Error(failure) => {
        Log.line("can't save a change: {failure}")
        replies.refusal(if failure.had_no_effect() { :unsaved } else { :unsure })
      }
    }
  }
}

fn carry_out(request: protocol.Request) -> Text {
  // Searching never changes the caption that the audience sees, which is kept in the database.
  claim if request is :query(_) { saved_state.Database.change never called }

  match request {
    :command(command) => in_turn(() => save(command))
    :query(query) => answer(query)
  }
}

// Runs `work` once the commands that came earlier have ended.
fn in_turn<R, E>(work: fn() -> R fails E) -> R {
  slots.run_when_free("commands", () => 1, forever, work) else fail Rejection.busy
}

fn save(command: protocol.Command) -> Text {
  // No command has a change of its own, which would escape the claim on the one below.
  claim saved_state.Database.change.calls.size <= 1
  claim if succeeds {
    any commands.run(_, _, now) returned _ { machine_time returned (now) }
  }

  database.change(rules.no_caller(), (state, tx) => {
    // Whatever a change records has the time that was read during that change.
    claim if succeeds {
      last machine_time returned now and record.is_timed((old state).stage, state.stage, now)
    }

    // The show has to go on, so it may use the store's reserve of memory and disk.
    if state.stage.is_performing() { tx.allow_when_full() }
    commands.run(edit state, command, machine_time())
  })
}

// The store's `tx.now` won't do, since it stands still after the clock is set back.
fn machine_time() -> Moment {
  claim last Clock.now returned now and result.ms() == now.ms()

  Moment.from_ms(Clock.now().ms())
}

// A query may read the whole play, which mustn't delay another connection's cue.
fn answer(query: protocol.Query) -> Text {
  snapshot = database.state()
  cores.compute(() => queries.run(snapshot, query)) else fail Rejection.busy
}

pub fn send_goodbye(socket: net.Conn, reason: listener.EndReason) {
  match reason {
    :full => _ = Net.write(socket, replies.refusal(:busy))
    :draining | :idle | :too_long | :stopped(_) | :closed | :aborted => {}
  }
}
