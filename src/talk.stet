// Handles one connection: it reads each line, and sends what the session answers.
import net
import tasks
import server/listener
import ./request
import ./session { Session }

const max_line_size = 8192  // A skyline of 360 points fits, with six decimals in each number.

pub const options: listener.Options = listener.Options {
  shutdown_timeout: 4s,
  files_per_connection: 0,
  memory_per_connection: 8 << 20,
  limits: tasks.Limits { cpu: :per_slice(10s), memory: 16 << 20 },
}

pub fn handle_connection(edit connection: listener.Connection) {
  var client = Session()
  loop {
    connection.mark_idle()  // A shutdown doesn't wait for a connection that is between requests.
    line = connection.read_line(max_line_size)
    if line.trim().is_empty() { continue }

    // The client may be speaking some other protocol, so nothing more of its input is trusted.
    parsed = request.parse(line, Clock.now()) else return connection.send("bye not_a_command\n")
    connection.send(client.handle(parsed).line())
  }
}

// The listener calls this whenever a connection ends, unless handle_connection returned normally.
pub fn send_goodbye(socket: net.Conn, reason: listener.EndReason) {
  word = match reason {
    :full => "full"
    :idle => "idle"
    :draining => "shutting_down"
    :too_long => "line_too_long"
    :stopped(_) | :closed | :aborted => return
  }

  _ = Net.write(socket, "bye {word}\n")
}
