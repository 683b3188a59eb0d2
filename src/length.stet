// The editor's limit on the length of a name.
import unicode

// `decomposed` counts the bytes that a name takes once its accents are stored separately.
pub table Unit | plural: Str {
  bytes        | "bytes"
  decomposed   | "bytes when decomposed"
  letters      | "letters"
}

pub type Maximum = Int where it >= 1, "must be at least 1"
pub data Limit { maximum: Maximum? = none, unit: Unit = :bytes }

pub fn Unit.measure(self, name: Str) -> Size {
  match self {
    :bytes => name.size
    :decomposed => unicode.nfd(name).size
    :letters => unicode.grapheme_count(name)
  }
}

pub fn Limit.allows(self, name: Str) -> Bool {
  claim if @maximum is none { result }
  claim if @maximum is some(most) and @unit is :bytes { result == (name.size <= most) }

  maximum = @maximum else return true
  @unit.measure(name) <= maximum
}

expect Unit.all.map(unit => unit.measure("Việt")) == [6, 8, 4]
expect Unit.all.map(unit => unit.measure("Vie\u{323}\u{302}t")) == [8, 8, 4]
expect Limit { maximum: 6 }.allows("Việt") and not Limit { maximum: 5 }.allows("Việt")
