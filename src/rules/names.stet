// The name of a person, a vessel, a port, a tank or a receiver. Names are compared exactly.
pub type Name = Text
  where not it.is_blank() and it.char_count() <= 100,
    "must have 1 to 100 characters, and not be blank"

pub fn are_distinct(names: [Name]) -> Bool { Set.of(names).size == names.size }
