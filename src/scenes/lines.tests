// Lines that are blank, too long, or sent in pieces.
import server/scenarios { write_bytes }
import ../main { lines_of, send, with_server }
import ./fixtures { home, iss, passes, point, pointing }

with scenarios

test "a blank line gets no answer, whatever makes it blank" {
  with_server(() => {
    expect send("a", home + each("\n", " \t\n", "\r\r\n", "\x0c\n") + iss) == "ok home\nok iss\n"
  })
}

test "a line may arrive in pieces" {
  with_server(() => {
    if each(false, true) { _ = send("a", iss + home + passes("p", 1)) }
    expect send("a", home[..20]) == ""
    expect send("a", home[20..]) == "ok home\n"
  })
}

test "half a command doesn't hold back a stream" {
  with_server(() => {
    expect lines_of("pass", send("a", iss + home + passes("p", 3) + point()[..20])).size == 3
    expect send("a", point()[20..]) == pointing
  })
}

test "a line may have 8,192 bytes, however it ends" {
  with_server(() => {
    if each(false, true) { _ = send("a", iss + home + passes("p", 0)) }
    (size, answer) = each((8192, "ok home\n"), (8193, "bye line_too_long\n"))
    expect send("a", home.trim().pad_end(size) + each("\n", "\r\n")) == answer
  })
}

test "a line that's too long ends the connection, as does a first one in HTTP" {
  with_server(() => {
    (line, goodbye) = each(
      ("station ".repeat(1100), "bye line_too_long\n"),
      ("station ".repeat(1100) + "\n", "bye line_too_long\n"),
      ("POST / HTTP/1.1\r\n\r\n" + home, ""),
    )
    if each(false, true) and goodbye != "" { _ = send("a", iss + home + passes("p", 1)) }
    reply = write_bytes("a", line, 5s)
    expect reply.bytes().utf8_lossy() == goodbye
    expect reply.is_closed()
  })
}
