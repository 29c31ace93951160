// Everything that the server says, and how each line is spelled.

pub type Code = bad_name | bad_field | missing_field | unknown_field | impossible_orbit | too_many

// Why a command was refused. The code is for programs, and the detail is for people.
pub data Refusal { code: Code, detail: Text }

pub type Reply = defined(name: Text) | refused(name: Text, refusal: Refusal)

pub fn Reply.line(self) -> Text {
  match self {
    :defined(name) => "ok {name}\n"
    :refused(name, refusal) => "error {name} {refusal.code.name} {refusal.detail}\n"
  }
}
