// A connection's first line, which has to show that the client speaks this protocol.
import server/scenarios { write_bytes }
import ../main { send, with_server }
import ./fixtures { bad_name, home, unknown_command, zurich }

with scenarios

test "a first line with a verb keeps the connection, even if it's refused" {
  with_server(() => {
    expect send("a", each("", "\n \t\r\n\x0c\n") + zurich) == bad_name
    expect send("a", "hello\n") == unknown_command("-")
    expect send("a", zurich.replace("ü", "u")) == "ok Zurich\n"
  })
}

test "a first line without a verb ends the connection" {
  with_server(() => {
    _ = send("other", home)
    if each(false, true) { expect send("a", "\n") == "" }
    line = each("hello\n", "\nhello\n", "Cancel p\n", "\x1b[A" + home, "cancel\rp\n")
    reply = write_bytes("a", line + home, 5s)
    expect reply.bytes().utf8_lossy() == "bye not_a_command\n"
    expect reply.is_closed()
  })
}

test "a first line with a verb is answered, even if it's shaped like HTTP" {
  with_server(() => {
    (line, answer) = each(
      ("cancel p HTTP/1.1\r\n", "error p bad_field HTTP/1.1 must be written as key=value\n"),
      ("station Zürich HTTP/1.0\n", bad_name),
    )
    expect send("a", line + home) == answer + "ok home\n"
  })
}

test "a first line that begins with tle is answered, even if it's shaped like STUN" {
  with_server(() => {
    expect send("a", concat(["tle ", [0x21, 0x12, 0xa4, 0x42], "\n", home]))
      == bad_name + "ok home\n"
  })
}

// These are the beginnings of HTTP, TLS and STUN.
fn each_other_protocol() -> List<u8> {
  each(
    concat(["GET / HTTP/1.1\r"]),
    concat([[0x16, 3, 1, 2, 0, 1, 0, 1, 0xfc, 3]]),
    concat([[0, 1, 0, 0, 0x21, 0x12, 0xa4, 0x42]]),
  )
}

test "a connection that begins in a browser's protocol is closed at once, without a word" {
  with_server(() => {
    opening = each_other_protocol()
    split = each(0, opening.size - 1)
    expect not write_bytes("a", opening[..split], 1s).is_closed()
    reply = write_bytes("a", concat([opening[split..], each("", "\n" + home)]), 1s)
    expect reply.bytes().is_empty() and reply.is_closed()
  })
}

test "a browser's protocol is nothing special later on" {
  with_server(() => {
    (before, answer) = each(("\n", "bye not_a_command\n"), (home, "error "))
    _ = send("a", before)
    expect send("a", concat([each_other_protocol(), "\n"])).starts_with(answer)
  })
}
