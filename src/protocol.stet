// Turns a line from a player into a request. Upper and lower case mean the same.
import ./names { Name }
import ./refusal { Refusal }

pub type Request = join(Name)

pub fn parse(line: Str) -> Request fails Refusal {
  lower = line.lower_ascii()
  match lower.words().list() {
    ["join", name] => :join(parse_name(name))
    ["join", ..] => fail Refusal.usage("join NAME")
    else => fail Refusal.unknown_command
  }
}

fn parse_name(word: Str) -> Name { Name.of(word) else fail Refusal.bad_name }
