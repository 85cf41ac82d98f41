// A player's name. Everyone sees it, so it can't hold anything that would pass for a message.

pub const max_name_size = 12

pub type Name = Text where is_name(it)

fn is_name(text: Str) -> Bool {
  1 <= text.size <= max_name_size and text.bytes.all(byte => byte is 'a'..='z' | '0'..='9')
}

// A name has no space in it, so a sentence can't begin with two different ones.
pub proof fn begins_with_one_name(text: Str, one: Name, other: Name) {
  claim if text.starts_with("{one} ") and text.starts_with("{other} ") { one == other }
}
