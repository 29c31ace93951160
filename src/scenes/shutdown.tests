// What a shutdown answers, and what it waits for.
import server/scenarios { checkpoint, send_sigterm, write_bytes }
import ../main { lines_of, receive, send, send_and_listen, with_server }
import ./fixtures { home, hopeless, iss, passes, point, pole, unknown_command }

with scenarios

test "a shutdown answers the commands that have arrived" {
  with_server(() => {
    _ = send("a", iss + home)
    if each(false, true) { _ = send("a", pole + hopeless) }
    count = each(1, 500)
    early = write_bytes("a", point().repeat(count), 0s).bytes().utf8_lossy()
    send_sigterm()
    answer = early + send_and_listen("a", "", 5s)
    expect lines_of("pointing", answer).size == count
    expect answer.ends_with("bye shutting_down\n")
  })
}

test "a shutdown doesn't wait for an idle client" {
  with_server(() => {
    expect send("a", home) == "ok home\n"
    if each(false, true) { _ = send("a", iss + passes("p", 1)) }
    since = checkpoint()
    send_sigterm()
    expect since.exit_codes() == [0]
    expect checkpoint().at - since.at < 1000
    expect receive("a") == "bye shutting_down\n"
  })
}

test "a shutdown answers a first command, and doesn't wait for one" {
  with_server(() => {
    expect send("a", each("", "\n")) == ""
    (lines, answers) = each(("", ""), ("\n" + home + "help\n", "ok home\n" + unknown_command("-")))
    early = write_bytes("a", lines, 0s).bytes().utf8_lossy()
    since = checkpoint()
    send_sigterm()
    expect checkpoint().at - since.at < 1000
    expect early + receive("a") == answers + "bye shutting_down\n"
  })
}
