// Turns a line from a player into a request. Upper and lower case mean the same.
import unicode
import ./names { Name }
import ./refusal { Refusal }

pub type Request = join(Name) | login(Name, key: Text) | light | say(Text) | news | help | quit

// Each command's form, and what it does.
const commands: List<(Text, Text)> = [
  ("join NAME", "move to the valley, and get your key"),
  ("login NAME KEY", "come back"),
  ("light", "account for all the light that came in"),
  ("say WORDS", "talk to the whole town"),
  ("news", "read what has happened lately"),
  ("help", "show this list"),
  ("quit", "leave"),
]

pub fn help() -> Text {
  unicode.format_table(commands.map(((form, meaning)) => [form, meaning]), []).trim_end()
}

pub fn parse(line: Str) -> Request fails Refusal {
  lower = line.lower_ascii()
  match lower.words().list() {
    ["join", name] => :join(parse_name(name))
    ["login", name, key] => :login(parse_name(name), key)
    ["say", _, ..] => :say(parse_speech(line.trim()["say".size..].trim()))
    ["light"] => :light
    ["news"] => :news
    ["help"] => :help
    ["quit"] => :quit
    [verb, ..] => fail explain_misuse(verb)
    [] => fail Refusal.unknown_command
  }
}

fn explain_misuse(verb: Str) -> Refusal {
  for (form, _) in commands {
    if form.cut(' ').0 == verb { return :usage(form) }
  }

  :unknown_command
}

fn parse_name(word: Str) -> Name { Name.of(word) else fail Refusal.bad_name }

// With a control character, such as CR, a remark could pass for a warning or for someone else's.
fn parse_speech(words: Str) -> Text {
  if words.chars.any(char => char.is_unsafe_to_print()) { fail Refusal.unprintable }
  words
}
