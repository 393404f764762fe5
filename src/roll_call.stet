// Makes a check final. STATUS, LIST and REPORT each call the roll of the other operators'
// connections, and wait until each has answered that it has no command left to carry out.
//
// A connection answers for itself, between its requests, since only its own task can tell what has
// arrived on it. No command waits for a roll call.
import tasks
import server/listener
import ./protocol

// How long a check waits for a connection that keeps sending, or leaves its replies unread.
const patience = 3s

// One write can hold hours of commands for a slow disk. Past this, it counts as still sending.
const longest_backlog = 1m

// How often a waiting check looks for such a connection, and shows that its own isn't one.
const poll_interval = 500ms

const called = tasks.Notify.new()
const answered = tasks.Notify.new()

// ## A connection's part

// A connection that may still carry out commands. However it ends, it's taken off the roll.
pub unique type Member { id: Int } cleanup Roll.leave(id)

pub fn join() -> Member { Member { id: Roll.join(Clock.monotonic()) } }

// Reads the next line, and answers any roll call before it or meanwhile.
pub fn Member.read_line(self, edit connection: listener.Connection) -> List<u8> {
  loop {
    last_check = @answer(edit connection)
    return connection.read_line_or(
      protocol.max_line_size,
      called,
      () => Roll.last_check() > last_check,
    ) else continue
  }
}

// Drops a line that `read_line` has found too long. The connection's own `skip_line` won't do,
// since it would answer no roll call while it waited for the rest.
pub fn Member.skip_long_line(self, edit connection: listener.Connection) {
  loop {
    connection.skip(protocol.max_line_size)
    connection.mark_idle()  // A shutdown doesn't wait for the rest.
    _ = @read_line(edit connection) catch :too_long { continue }
    return
  }
}

// A check waits for this work however long it takes, since that isn't up to the client.
pub fn Member.while_working<R>(self, work: fn() -> R) -> R {
  Roll.set_activity(@id, :working)
  outcome = work()
  Roll.set_activity(@id, :free(since: Clock.monotonic()))
  outcome
}

// Returns true once no command that had reached the server on another connection can still take
// effect, or false if it gives up.
pub fn Member.call_roll(self, edit connection: listener.Connection) -> Bool {
  connection.flush()  // The reply to an earlier cue mustn't wait too.
  Roll.begin_check(@id, Clock.monotonic())
  while not Roll.is_final(@id) and not tasks.is_canceled() {
    last_check = @answer(edit connection)
    if Roll.should_give_up(@id, Clock.monotonic()) { break }
    _ = answered.wait_until(
      poll_interval,
      () => Roll.is_final(@id) or Roll.last_check() > last_check,
    )
  }

  Roll.end_check(@id)
}

// Tells any checks that wait for this connection what it has left. Returns the last one's number.
fn Member.answer(self, edit connection: listener.Connection) -> CheckNumber {
  last_check = Roll.last_check()
  if not Roll.is_awaited(@id) { return last_check }

  size_before = connection.buffered_size()
  has_all = take_in(edit connection)
  Roll.answer(@id, Answer {
    last_check,
    at: Clock.monotonic(),
    is_clear: has_all and not protocol.may_hold_command(connection.buffered()),
    has_new_input: not has_all or connection.buffered_size() > size_before,
  })

  last_check
}

// Buffers the input that the system is holding. Returns false if there's too much of it.
fn take_in(edit connection: listener.Connection) -> Bool {
  loop {
    match Net.peek(connection.socket) {
      :quiet => return true
      :broken => fail listener.EndReason.aborted  // So the rest of its commands never run.
      :has_input => {
        if connection.buffered_size() > protocol.max_line_size { return false }
        connection.fill_buffer() catch :closed { return true }
      }
    }
  }
}

// ## The roll

pub shared port Roll = Roster {
  join,
  leave,
  last_check,
  set_activity,
  begin_check,
  end_check,
  answer,
  is_awaited,
  is_final,
  should_give_up,
}

default Roll = Roster {}

// Checks are numbered from 1 in the order that they begin, so 0 comes before them all. What's said
// of a "last check" holds of every earlier one too.
type CheckNumber = Int

data Answer {
  last_check: CheckNumber,
  at: MonotonicTime,
  is_clear: Bool,       // The connection has no command left.
  has_new_input: Bool,  // It found some that it hadn't yet read.
}

data Check {
  number: CheckNumber,
  began: MonotonicTime,
  last_check_blocked: CheckNumber = 0,  // the last to be told of a command behind this one
}

type Activity = working | free(since: MonotonicTime)

// What's known of one connection. Each time is at first the time that it joined.
data Entry {
  last_check_cleared: CheckNumber,  // the last that needn't wait for this connection
  check: Check? = none,             // the connection's own, while that waits
  activity: Activity,
  answered_at: MonotonicTime,
  sent_after: MonotonicTime,  // Some of its input came later than this.
}

type Roster { entries: Map<Int, Entry> = Map(), last_id: Int = 0, checks_begun: Int = 0 }

fn Roster.join(edit self, now: MonotonicTime) -> Int {
  @last_id += 1
  @entries[@last_id] = Entry {
    last_check_cleared: @last_check(),
    activity: :free(since: now),
    answered_at: now,
    sent_after: now,
  }

  @last_id
}

fn Roster.leave(edit self, id: Int) {
  @entries.swap_remove(id)
  answered.wake_all()
}

fn Roster.last_check(self) -> CheckNumber { @checks_begun }

fn Roster.set_activity(edit self, id: Int, activity: Activity) { @entries[id].activity = activity }

fn Roster.begin_check(edit self, id: Int, now: MonotonicTime) {
  @checks_begun += 1
  @entries[id].check = Check { number: @last_check(), began: now }
  called.wake_all()
  answered.wake_all()  // A connection that's in a check of its own waits on this one.
}

// Returns whether the check is final.
fn Roster.end_check(edit self, id: Int) -> Bool {
  is_final = @is_final(id)
  @entries[id].check = none
  is_final
}

fn Roster.answer(edit self, id: Int, answer: Answer) {
  edit entry = @entries[id]

  // New input came at some time since the previous answer, perhaps early in a long save. This
  // answer's own time would make lines that were sent before a check look as if they came later.
  if answer.has_new_input { entry.sent_after = entry.answered_at }
  entry.answered_at = answer.at
  if answer.is_clear {
    entry.last_check_cleared = answer.last_check
    answered.wake_all()
  } else if edit entry.check is some(check) {
    check.last_check_blocked = answer.last_check
  }
}

fn Check.waits_for(self, entry: Entry) -> Bool { @number > entry.last_check_cleared }

// Whether another connection's check is waiting for this one.
fn Roster.is_awaited(self, id: Int) -> Bool {
  own = @entries[id]
  @entries.any(
    (other, entry) => other != id and entry.check is some(check) and check.waits_for(own)
  )
}

fn Roster.is_final(self, id: Int) -> Bool { not @awaits_any(id, (_, _) => true) }

// Whether this connection's check is still waiting for one that passes the test.
fn Roster.awaits_any(self, id: Int, test: fn(Check, Entry) -> Bool) -> Bool {
  check = @entries[id].check else panic("the connection is in a check")
  @entries.any((other, entry) => other != id and check.waits_for(entry) and test(check, entry))
}

// ## When a check gives up

fn Roster.should_give_up(self, id: Int, now: MonotonicTime) -> Bool {
  @awaits_any(id, (check, entry) => {
    entry.keeps_sending(check) or entry.has_stopped_reading(check, now) or entry.deadlocks(check)
  })
}

// A backlog is judged by its last answer and not by the time now, so one long save doesn't count.
fn Entry.keeps_sending(self, check: Check) -> Bool {
  has_late_input = @sent_after - check.began >= patience
  has_long_backlog = @answered_at - check.began >= longest_backlog
  has_late_input or has_long_backlog
}

// Between requests, only a write that the client doesn't read can keep a connection from answering.
fn Entry.has_stopped_reading(self, check: Check, now: MonotonicTime) -> Bool {
  :free(since) = @activity else return false
  silent_since = max(check.began, max(since, @answered_at))
  now - silent_since >= patience
}

// Each of two checks is ahead of a command that the other waits for, so one has to give way.
fn Entry.deadlocks(self, check: Check) -> Bool {
  @check is some(own) and own.blocks(check) and check.blocks(own)
}

fn Check.blocks(self, other: Check) -> Bool { other.number <= @last_check_blocked }
