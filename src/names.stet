// A player's name. Everyone sees it, so it can't hold anything that would pass for a message.

pub const max_name_size = 12

pub type Name = Text where is_name(it)

fn is_name(text: Str) -> Bool {
  1 <= text.size <= max_name_size and text.bytes.all(byte => byte is 'a'..='z' | '0'..='9')
}
