// Helpers for the tests in scenes/, which has a file for each subject. A scene runs the real main
// on a simulated network and clock, so a wait takes no time and a race can be repeated.
import time
import server/scenarios { write_bytes, write_bytes_until }

pub fn with_server(scenario: fn()) {
  scenarios.run(main, settings: ["--listen", "127.0.0.1:8090"], scenario)
}

// Sends text on the named connection, which stays open, and returns what arrives within a second,
// up to the first pause of 100 ms.
pub fn send(connection: Str, text: [u8]) -> Text {
  write_bytes(connection, text, 1s).bytes().utf8_lossy()
}

// Like `send`, but reads on through pauses.
pub fn send_and_listen(connection: Str, text: Str, duration: Duration) -> Text {
  write_bytes_until(connection, text, duration, _ => false).bytes().utf8_lossy()
}

pub fn receive(connection: Str) -> Text { send(connection, "") }

pub fn lines_of(kind: Str, text: Str) -> List<Text> {
  text.lines().filter(line => line.starts_with("{kind} ")).map(line => copy line)
}

pub fn field(line: Str, key: Str) -> Text {
  line.words().filter_map(word => word.strip_prefix("{key}=")).first()
    else panic("no {key}: {line}")
}

pub fn second_in(line: Str, key: Str) -> Int {
  time.parse(field(line, key))?.seconds() else panic("not a time")
}

pub fn is_one_printable_line(answer: Str) -> Bool {
  answer.strip_suffix("\n") is some(line) and line.bytes.all(byte => byte is ' '..='~')
}
