// pass-streams --listen HOST:PORT
//
// Predicts when satellites pass over amateur radio stations. README.md describes the protocol.

import cli
import net
import tasks
import server/listener
import server/mailbox
import ./searcher { HelperInbox, JobPermits, ReturnPermit }
import ./talk

data Options is cli.Cli {
  listen: net.Address,  // where clients connect
}

// The exit code is 2 for a bad option, and 1 for any other failure.
fn main() {
  Options { listen: address } = cli.read<Options>("pass-streams")
  with JobPermits = searcher.new_job_permits(),
      ReturnPermit = searcher.new_return_permit(),
      HelperInbox = mailbox.new() {
    searcher.with_helpers(() => serve(address))
  }
}

fn serve(address: net.Address) {
  has_listened = listener.serve(
    address.host,
    address.port,
    talk.options,
    port => Console.line("listening on {address.line_with_port(port)}"),
    connection => talk.handle_connection(edit connection),
    talk.send_goodbye,
  )
  if not has_listened { tasks.quit(1) }
}
