// Handles one connection: it reads each line, sends what the session answers, and has the session's
// searches advanced in between.
import net
import tasks
import server/listener
import ./job
import ./other_protocols
import ./reply { Goodbye }
import ./request
import ./schedule { Schedule }
import ./search
import ./searcher { CourierTray, Tray }
import ./session { Session }

const max_line_size = 8192  // A skyline of 360 points fits, with six decimals in each number.

// These are for a client that has no stream.
const max_silence = 1m
const max_silence_with_descriptions = 1h

const max_gap = 1s  // between the lines to a client that has closed its sending side

pub const options: listener.Options = listener.Options {
  // This would cut off a client with a stream too, so `wait_for_input` times the silence instead.
  read_timeout: forever,
  shutdown_timeout: 4s,
  files_per_connection: 0,
  memory_per_connection: 8 << 20,
  limits: tasks.Limits { cpu: :per_slice(10s), memory: 16 << 20 },
  http: true,  // `read_first_command` turns browsers away instead.
}

// The client may be speaking some other protocol, so nothing more of its input is trusted.
type NotACommand {}

pub fn handle_connection(edit connection: listener.Connection) {
  // No task of a connection searches, unless there's no other core to do it. They all share
  // the thread that answers commands.
  claim before search.Search.advance { searcher.has_one_core returned true }

  with CourierTray = Tray() {
    tasks.cancel_when(() => serve(edit connection), searcher.run_courier) catch NotACommand(_) {
      connection.send(Goodbye.not_a_command.line())
    }
  }
}

// Only this task writes to the client, and it starts a job only after it has sent the last one's
// results. So a client that stops reading also stops its searches.
fn serve(edit connection: listener.Connection) {
  // The task that answers commands never searches, or waits for the right to.
  claim search.Search.advance never called
  claim never uses searcher.JobPermits

  var client = Session()
  {
    carry_out(edit connection, edit client, read_first_command(edit connection))
    answer_commands(edit connection, edit client)
  } catch listener.EndReason.closed {
    use_up_credit(edit connection, edit client.schedule)
  }
}

// Returns the first line that isn't blank, which has to show that the client speaks this protocol.
fn read_first_command(edit connection: listener.Connection) -> List<u8> {
  var is_at_start = true
  loop {
    connection.mark_idle()  // A shutdown doesn't wait for a client's first command.
    while not has_line(connection.buffered()) and not listener.is_draining() {
      wait_for_input(edit connection, max_silence)
      if is_at_start and other_protocols.is_opening(connection.buffered()) {
        fail listener.EndReason.closed
      }
    }

    line = connection.read_line(max_line_size)
    if request.begins_with_verb(line) { return line }
    if not is_blank(line) { fail NotACommand {} }
    is_at_start = false
  }
}

// NotACommand isn't among its failures, since from here on a bad line is only refused.
fn answer_commands(edit connection: listener.Connection, edit client: Session)
    fails listener.EndReason {
  loop {
    connection.mark_idle()  // A shutdown doesn't wait here, even after a blank line.
    if listener.is_draining() {
      // Streams are open-ended, so a shutdown starts no more jobs. The read ends the connection
      // once all that has arrived is answered.
      answer_line(edit connection, edit client)
    } else if client.schedule.has_streams() {
      // There's no idle timeout here, since a client may wait hours before it wants another pass.
      timeout = start_job(edit client.schedule)
      signal = CourierTray.signal()
      _ = connection.wait_for_more_input_or(signal, timeout, () => CourierTray.has_outcomes())
    } else if client.has_descriptions() {
      wait_for_input(edit connection, max_silence_with_descriptions)
    } else {
      wait_for_input(edit connection, max_silence)
    }

    // The commands that have arrived go ahead of the job's results.
    while has_line(connection.buffered()) { answer_line(edit connection, edit client) }
    _ = send_results(edit connection, edit client.schedule)
  }
}

// A client that has closed its sending side, as one in a shell pipeline does, may still be reading.
// Only writing can tell, and it's the second write to a client that has gone that fails. The
// streams may have nothing to say for minutes, so notices fill the gaps.
fn use_up_credit(edit connection: listener.Connection, edit schedule: Schedule) {
  var notice_due = Clock.monotonic() + max_gap
  while schedule.has_credit() and not tasks.is_canceled() {
    connection.flush()
    timeout = min(start_job(edit schedule), max(notice_due - Clock.monotonic(), 0s))
    _ = CourierTray.signal().wait_until(timeout, () => CourierTray.has_outcomes())
    if listener.is_draining() { fail listener.EndReason.draining }

    has_sent = send_results(edit connection, edit schedule)
    if has_sent or Clock.monotonic() >= notice_due {
      if not has_sent { send(edit connection, schedule.notice()?.line() else "") }
      notice_due = Clock.monotonic() + max_gap
    }
  }
}

// Starts a job if a turn is due, and returns how long to wait before trying again.
fn start_job(edit schedule: Schedule) -> Duration {
  now = Clock.monotonic()
  if job.start(edit schedule, now) is some(work) { CourierTray.put_job(work) }
  schedule.time_to_turn(now)
}

// Sends the job's results, if they're ready. Returns whether there was anything to send.
fn send_results(edit connection: listener.Connection, edit schedule: Schedule) -> Bool {
  outcomes = CourierTray.take_outcomes() else return false
  replies = job.apply(edit schedule, outcomes, Clock.monotonic())
  send(edit connection, replies.map(reply => reply.line()).join(""))
  not replies.is_empty()
}

// Only input ends this wait, so it's given a Notify that nothing else has.
fn wait_for_input(edit connection: listener.Connection, timeout: Duration) {
  if connection.wait_for_more_input_or(tasks.Notify.new(), timeout, () => false) is :timed_out {
    fail listener.EndReason.idle
  }
}

// Returns whether `read_line` would return or fail without waiting.
fn has_line(input: [u8]) -> Bool { input.has('\n') or input.size > max_line_size + "\r".size }

fn is_blank(line: [u8]) -> Bool { line.trim().is_empty() }

fn answer_line(edit connection: listener.Connection, edit client: Session) {
  line = connection.read_line(max_line_size)
  if not is_blank(line) { carry_out(edit connection, edit client, line) }
}

fn carry_out(edit connection: listener.Connection, edit client: Session, line: [u8]) {
  parsed = request.parse(line, Clock.now())
  gives_way = parsed.may_have_loaded_set()
  send(edit connection, client.handle(parsed)?.line() else "")

  // Sets come by the file, and finding a span can take as long as dozens of pointing calls. Without
  // this, each connection that's loading would keep the others waiting for a millisecond.
  if gives_way { _ = tasks.sleep(0s) }
}

// Sends whole lines, if there are any, and marks the connection as between requests. Otherwise a
// shutdown would take it to be partway through a reply, and reset it without a `bye`.
fn send(edit connection: listener.Connection, lines: Str) {
  if not lines.is_empty() { connection.send(lines) }
  connection.mark_idle()
}

// The listener calls this whenever a connection ends, unless handle_connection returned normally.
pub fn send_goodbye(socket: net.Conn, reason: listener.EndReason) {
  goodbye: Goodbye = match reason {
    :full => :full
    :idle => :idle
    :draining => :shutting_down
    :too_long => :line_too_long
    :stopped(_) | :closed | :aborted => return
  }

  _ = Net.write(socket, goodbye.line())
}
