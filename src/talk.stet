// Handles one connection: it reads each line, sends what the session answers, and has the session's
// searches advanced in between.
import net
import tasks
import server/listener
import ./reply { Reply }
import ./request
import ./searcher { Desk, Handoff }
import ./session { Session }

const max_line_size = 8192  // A skyline of 360 points fits, with six decimals in each number.

pub const options: listener.Options = listener.Options {
  shutdown_timeout: 4s,
  files_per_connection: 0,
  memory_per_connection: 8 << 20,
  limits: tasks.Limits { cpu: :per_slice(10s), memory: 16 << 20 },
}

// The client may be speaking some other protocol, so nothing more of its input is trusted.
type NotACommand {}

pub fn handle_connection(edit connection: listener.Connection) {
  changed = tasks.Notify.new()
  with Handoff = Desk(changed) {
    tasks.cancel_when(
      () => serve(edit connection, changed),
      () => searcher.run(changed),
    ) catch NotACommand(_) {
      connection.send("bye not_a_command\n")
    }
  }
}

// Only this task writes to the client, and it starts a turn only after it has sent the last one's
// result. So a client that stops reading also stops its searches.
fn serve(edit connection: listener.Connection, changed: tasks.Notify) {
  var client = Session()
  loop {
    connection.mark_idle()  // A shutdown doesn't wait for a connection that is between requests.
    if client.has_streams() {
      now = Clock.monotonic()
      if client.start_turn(now) is some(search) { Handoff.submit(search) }

      // There's no idle timeout here, since a client may wait hours before it wants another pass.
      _ = connection.wait_for_more_input_or(
        changed,
        client.time_to_turn(now),
        () => Handoff.is_finished(),
      )
    } else {
      answer_line(edit connection, edit client)
    }

    // The commands that have arrived go ahead of the turn's result.
    while has_line(connection.buffered()) { answer_line(edit connection, edit client) }
    if listener.is_draining() { fail listener.EndReason.draining }
    if Handoff.take_finished() is some(search) {
      send(edit connection, client.finish_turn(search, Clock.monotonic()))
    }
  }
}

// Returns whether `read_line` would return or fail without waiting.
fn has_line(input: [u8]) -> Bool { input.has('\n') or input.size > max_line_size + "\r".size }

fn answer_line(edit connection: listener.Connection, edit client: Session) {
  line = connection.read_line(max_line_size)
  if line.trim().is_empty() { return }
  parsed = request.parse(line, Clock.now()) else fail NotACommand {}
  send(edit connection, client.handle(parsed))
}

fn send(edit connection: listener.Connection, answer: Reply?) {
  if answer is some(reply) { connection.send(reply.line()) }
  connection.mark_idle()
}

// The listener calls this whenever a connection ends, unless handle_connection returned normally.
pub fn send_goodbye(socket: net.Conn, reason: listener.EndReason) {
  word = match reason {
    :full => "full"
    :idle => "idle"
    :draining => "shutting_down"
    :too_long => "line_too_long"
    :stopped(_) | :closed | :aborted => return
  }

  _ = Net.write(socket, "bye {word}\n")
}
