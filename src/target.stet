// What a search looks for: a satellite in sight of one station, or of two at once. So a shared
// window is just a pass of a `both` target.
import ./orbit { Orbit }
import ./view { View }

pub type Target = one(View) | both(View, View)

// A window's two views are of the same satellite.
pub fn Target.orbit(self) -> read Orbit {
  match self {
    :one(view) | :both(view, _) => view.orbit
  }
}

pub spec fn Target.sees(self, second: Int) -> Bool {
  match self {
    :one(view) => view.sees(second)
    :both(first, other) => first.sees(second) and other.sees(second)
  }
}

pub spec fn Target.overlooks(self, second: Int) -> Bool {
  match self {
    :one(view) => view.overlooks(second)
    :both(first, other) => first.overlooks(second) or other.overlooks(second)
  }
}

pub fn Target.is_blank(self, block: Int) -> Bool {
  match self {
    :one(view) => view.is_blank(block)
    :both(first, other) => first.is_blank(block) or other.is_blank(block)
  }
}

// For two stations it's the lower elevation, since the worse path limits a contact.
pub fn Target.clear_elevation(self, second: Int) -> F64? {
  claim (result is not none) == @sees(second)
  claim match self {
    :one(view) => identical(result, view.clear_elevation(second))
    :both(first, other) => if result is some(lower) {
      first.clear_elevation(second) is some(a)
        and other.clear_elevation(second) is some(b)
        and lower == if a < b { a } else { b }
    }
  }

  match self {
    :one(view) => view.clear_elevation(second)
    :both(first, other) => min(try first.clear_elevation(second), try other.clear_elevation(second))
  }
}
