// The names that people give to teams, states, activities, parameters and values.

pub const name_characters = ascii_set("abcdefghijklmnopqrstuvwxyz0123456789_")

// There are no capitals, so that "Arm" and "arm" can't be two different states.
pub type Name = Text where is_name(it), "must be 1 to 64 of a-z, 0-9 and _, beginning with a letter"

// The values that a state or a parameter can have.
pub type Choices = List<Name> where 1 <= it.size <= 100, "must have 1 to 100 values"

pub fn is_name(text: Str) -> Bool {
  1 <= text.size <= 64 and text[0] is 'a'..='z' and text.bytes.all(c => name_characters.has(c))
}

expect is_name("arm_2") and is_name("a".repeat(64))
expect not is_name(each("", "Arm", "2arm", "_arm", "arm/2", "bras_é", "a".repeat(65)))
