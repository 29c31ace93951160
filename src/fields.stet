// Reads the `key=value` words of a command, and checks each value's range as it comes in.
import time
import ./reply { Refusal }
import ./utc { Second }

// The fields that haven't been read yet.
pub type Fields { unread: Map<Text, Text> }

// Has `reader` take the fields that it knows from the text, which has no strange bytes. Any that's
// left is refused, so that a misspelled skyline isn't taken for a clear one.
pub fn read<T: Owned>(text: Str, reader: fn(edit Fields) -> T fails Refusal) -> T {
  var given = Fields.parse(text)
  value = reader(edit given)
  if given.unread.keys().first() is some(key) {
    fail about_key(:unknown_field, key, "isn't a field of this command")
  }

  value
}

fn Fields.parse(text: Str) -> Fields {
  var unread = Map<Text, Text>()
  for word in text.words() {
    (key, rest) = word.cut('=')
    value = rest else fail bad(word, "written as key=value")
    if unread.has(key) { fail about_key(:bad_field, key, "must be given only once") }
    unread[key] = value
  }

  Fields { unread }
}

pub fn bad(key: Str, expected: Str) -> Refusal {
  Refusal { code: :bad_field, detail: "{key} must be {expected}" }
}

// For a key of the client's own, which may be empty.
fn about_key(code: reply.Code, key: Str, problem: Str) -> Refusal {
  Refusal {
    code,
    detail: if key.is_empty() { "a field's key is empty" } else { "{key} {problem}" },
  }
}

pub fn Fields.has(self, key: Str) -> Bool { @unread.has(key) }

pub fn Fields.word(edit self, key: Str) -> Text {
  @unread.swap_remove(key) else fail Refusal { code: :missing_field, detail: "{key} is required" }
}

pub fn Fields.number(edit self, key: Str, low: F64, high: F64) -> F64 {
  if @word(key).to_float() is some(number) and low <= number <= high { return number }
  fail bad(key, "a number from {low} to {high}")
}

pub fn Fields.count(edit self, key: Str, high: Int) -> Int {
  if @word(key).to_int() is some(count) and 0 <= count <= high { return count }
  fail bad(key, "a whole number from 0 to {high}")
}

// If the field is left out, returns false.
pub fn Fields.is_yes(edit self, key: Str) -> Bool {
  if not @has(key) { return false }
  match @word(key) {
    "yes" => true
    "no" => false
    else => fail bad(key, "yes or no")
  }
}

pub fn Fields.moment(edit self, key: Str) -> Moment {
  time.parse(@word(key)) else fail bad(key, "a time such as 2027-01-09T18:30:00Z")
}

// If the field is left out, returns the second that `now` is in.
pub fn Fields.second(edit self, key: Str, now: Moment) -> Second {
  utc.from_moment(if @has(key) { @moment(key) } else { now.round_down(1s) })
    else fail bad(key, "a whole second, from 1970 on")
}
