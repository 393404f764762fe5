// Makes a check final. STATUS, LIST and REPORT each call the roll of the other operators'
// connections, and wait until each has answered that it has no command left to carry out.
//
// A connection answers for itself, between its requests, since only its own task can tell what has
// arrived on it. No command waits for a roll call.
import tasks
import server/listener
import ./protocol

// How long a check waits for a connection that keeps sending, or leaves its replies unread.
const patience = 3s

// One write can hold hours of commands for a slow disk. Past this, it counts as still sending.
const longest_backlog = 1m

// How often a waiting check looks for such a connection, and shows that its own isn't one.
const poll_interval = 500ms

const called = tasks.Notify.new()
const answered = tasks.Notify.new()

// ## A connection's part

// A connection that may still carry out commands. However it ends, it's taken off the roll.
pub unique type Member { id: Int } cleanup Roll.leave(id)

pub fn join() -> Member { Member { id: Roll.join() } }

// Reads the next line, and answers any roll call before it or meanwhile.
pub fn Member.read_line(self, edit connection: listener.Connection) -> List<u8> {
  loop {
    call = @answer(edit connection)
    return connection.read_line_or(protocol.max_line_size, called, () => Roll.latest() > call)
      else continue
  }
}

// Drops a line that `read_line` has found too long. The connection's own `skip_line` won't do,
// since it would answer no roll call while it waited for the rest.
pub fn Member.skip_long_line(self, edit connection: listener.Connection) {
  loop {
    connection.skip(protocol.max_line_size)
    connection.mark_idle()  // A shutdown doesn't wait for the rest.
    _ = @read_line(edit connection) catch :too_long { continue }
    return
  }
}

// A check waits for this work however long it takes, since that isn't up to the client.
pub fn Member.while_working<R>(self, work: fn() -> R) -> R {
  Roll.set_free_since(@id, none)
  outcome = work()
  Roll.set_free_since(@id, Clock.monotonic())
  outcome
}

// Returns true once no command that had reached the server on another connection can still take
// effect, or false if it gives up.
pub fn Member.call_roll(self, edit connection: listener.Connection) -> Bool {
  connection.flush()  // The reply to an earlier cue mustn't wait too.
  Roll.begin_check(@id, Clock.monotonic())
  while not Roll.is_final(@id) and not tasks.is_canceled() {
    call = @answer(edit connection)
    if Roll.is_held_up(@id, Clock.monotonic()) { break }
    _ = answered.wait_until(poll_interval, () => Roll.is_final(@id) or Roll.latest() > call)
  }

  Roll.end_check(@id)
}

// Tells any checks that wait for this connection what it has left. Returns the latest one's number.
fn Member.answer(self, edit connection: listener.Connection) -> Int {
  call = Roll.latest()
  if not Roll.is_awaited(@id) { return call }

  size_before = connection.buffered_size()
  has_all = take_in(edit connection)
  Roll.answer(@id, Answer {
    call,
    at: Clock.monotonic(),
    is_clear: has_all and not protocol.may_hold_command(connection.buffered()),
    has_new_input: not has_all or connection.buffered_size() > size_before,
  })

  call
}

// Buffers the input that the system is holding. Returns false if there's too much of it.
fn take_in(edit connection: listener.Connection) -> Bool {
  loop {
    match Net.peek(connection.socket) {
      :quiet => return true
      :broken => fail listener.EndReason.aborted  // So the rest of its commands never run.
      :has_input => {
        if connection.buffered_size() > protocol.max_line_size { return false }
        connection.fill_buffer() catch :closed { return true }
      }
    }
  }
}

// ## The roll

pub shared port Roll = Roster {
  join,
  leave,
  latest,
  set_free_since,
  begin_check,
  end_check,
  answer,
  is_awaited,
  is_final,
  is_held_up,
}

default Roll = Roster {}

// Checks are numbered in the order that they begin. An answer is to one, and to all before it.
data Answer { call: Int, at: MonotonicTime, is_clear: Bool, has_new_input: Bool }

data Check {
  call: Int,
  began: MonotonicTime,
  blocks: Int = 0,  // the latest check that has been told of a command behind this one
}

data Entry {
  cleared: Int,  // the latest check that needn't wait for this connection
  check: Check? = none,
  answered_at: MonotonicTime = MonotonicTime.distant_past(),
  sent_after: MonotonicTime = MonotonicTime.distant_past(),   // Some input came later than this.
  free_since: MonotonicTime? = MonotonicTime.distant_past(),  // It's none during a request.
}

type Roster { entries: Map<Int, Entry> = Map(), joined: Int = 0, calls: Int = 0 }

fn Roster.join(edit self) -> Int {
  @joined += 1
  @entries[@joined] = Entry { cleared: @calls }
  @joined
}

fn Roster.leave(edit self, id: Int) {
  @entries.swap_remove(id)
  answered.wake_all()
}

fn Roster.latest(self) -> Int { @calls }

fn Roster.set_free_since(edit self, id: Int, since: MonotonicTime?) {
  @entries[id].free_since = since
}

fn Roster.begin_check(edit self, id: Int, now: MonotonicTime) {
  @calls += 1
  @entries[id].check = Check { call: @calls, began: now }
  called.wake_all()
  answered.wake_all()  // A connection that's in a check of its own waits on this one.
}

// Returns whether the check is final.
fn Roster.end_check(edit self, id: Int) -> Bool {
  is_final = @is_final(id)
  @entries[id].check = none
  is_final
}

fn Roster.answer(edit self, id: Int, answer: Answer) {
  edit entry = @entries[id]
  if answer.has_new_input { entry.sent_after = entry.answered_at }
  entry.answered_at = answer.at
  if answer.is_clear {
    entry.cleared = answer.call
    answered.wake_all()
  } else if edit entry.check is some(check) {
    check.blocks = answer.call
  }
}

fn Roster.is_awaited(self, id: Int) -> Bool {
  cleared = @entries[id].cleared
  @entries.any(
    (other, entry) => other != id and entry.check is some(check) and check.call > cleared
  )
}

fn Roster.is_final(self, id: Int) -> Bool { not @awaits_any(id, (_, _) => true) }

fn Roster.is_held_up(self, id: Int, now: MonotonicTime) -> Bool {
  @awaits_any(id, (check, entry) => {
    keeps_sending = entry.sent_after - check.began >= patience
      or entry.answered_at - check.began >= longest_backlog

    // Between requests, only a write that the client doesn't read can keep it from answering.
    is_stuck = entry.free_since is some(since)
      and now - max(check.began, max(since, entry.answered_at)) >= patience

    // Each of two checks is ahead of a command that the other waits for, so one has to give way.
    is_deadlock =
      entry.check is some(other) and other.blocks >= check.call and check.blocks >= other.call

    keeps_sending or is_stuck or is_deadlock
  })
}

// Whether this connection's check is still waiting for one that passes the test.
fn Roster.awaits_any(self, id: Int, test: fn(Check, Entry) -> Bool) -> Bool {
  check = @entries[id].check else panic("the connection is in a check")
  @entries.any((other, entry) => other != id and entry.cleared < check.call and test(check, entry))
}
