// Turns a line from a player into a request. Upper and lower case mean the same.
import unicode
import ./gardens { light_to_grow, light_to_thrive }
import ./larder { baskets_stored }
import ./lenses { Lens, max_tilt, Tilt }
import ./names { Name }
import ./refusal { Refusal }
import ./rig { Move, Pose, ticks_tied }
import ./roofs { safe_light }
import ./seasons { Day, days_foreseen, winter_days }
import ./valley { Height, max_height, min_height, Tower, tower_count }

pub type Request =
  | join(Name)
  | login(Name, key: Text)
  | handle_lens(Lens, Move)
  | undo
  | say(Text)
  | ask(Question)
  | quit

// A request that anyone may make, and that saves nothing.
pub type Question =
  | look
  | watch
  | lenses
  | trace(Lens)
  | forecast(day: Text?)  // as it was typed, since `parse_day` needs the date
  | almanac
  | light
  | who
  | news
  | help

// Each command's form, and what it does.
const commands: List<(Text, Text)> = [
  ("join NAME", "move to the valley, and get your key"),
  ("login NAME KEY", "come back"),
  ("look", "see the valley from the side"),
  ("watch", "start or stop seeing it at every tick"),
  ("lenses", "list the lenses, and what each one feeds"),
  ("trace LENS", "follow one ray through a lens, from the sky to its end"),
  ("mount LENS TOWER HEIGHT TILT", "put a lens up, as in: mount A 1 30 66"),
  ("slide LENS HEIGHT", "move it up or down its tower"),
  ("tilt LENS TILT", "turn its beam that many degrees toward the ground"),
  ("hood LENS", "cover it"),
  ("unhood LENS", "uncover it"),
  ("unmount LENS", "put it back on the heap"),
  ("undo", "take back your last move"),
  ("forecast [DAY]", "see what a whole day would bring if nothing moved"),
  ("almanac", "see the larder, and the sky for seven days"),
  ("light", "account for all the light that came in"),
  ("say WORDS", "talk to the whole town"),
  ("who", "list the most thanked neighbors"),
  ("news", "read what has happened lately"),
  ("help", "show this list"),
  ("quit", "leave"),
]

pub fn help() -> Text {
  list = unicode.format_table(commands.map(((form, meaning)) => [form, meaning]), []).trim_end()
  """
    {list}

    The goal is to get through a winter of {winter_days} days without a hungry night. The
    larder begins each winter with {baskets_stored} baskets, and gets every one that's picked.
    Supper comes out of it at sunset, and is bigger after a winter without hunger.
    The sun's height and the weather change each day, so plan by the almanac.

    A garden grows in {light_to_grow} light, and thrives in {light_to_thrive}. A roof that keeps getting
    more than {safe_light} smokes, and then scorches. Can you make all six gardens thrive?
    A scorched roof takes a day to mend, and its garden is trampled meanwhile.
    A forecast's growth is for a garden that's never trampled.
    Anyone may hood a lens that shines on a smoking roof. Unless you're its keeper,
    the hood is then tied on for {ticks_tied} ticks, and nobody can unhood or unmount the lens.
    In the picture, dots are sunlight and strokes are bent light. Capital letters
    are lenses, and small ones are hooded. @ is a thriving garden, and (~) is smoke.
    """
}

// Some clients send a byte order mark or Telnet's options before the first command. Returns the
// rest of the line.
pub fn skip_preamble(line: [u8]) -> [u8] {
  var rest = line.trim_start()
  while rest is [0xef, 0xbb, 0xbf, ..] | [0xff, 0xfb..=0xfe, _, ..] {
    rest = rest[3..].trim_start()
  }

  rest
}

pub fn parse(line: Str) -> Request fails Refusal {
  lower = line.lower_ascii()
  match lower.words().list() {
    ["join", name] => :join(parse_name(name))
    ["login", name, key] => :login(parse_name(name), key)
    ["say", _, ..] => :say(parse_speech(line.trim()["say".size..].trim()))
    ["mount", lens, tower, height, tilt] => {
      :handle_lens(parse_lens(lens), :mount(parse_pose(tower, height, tilt)))
    }
    ["slide", lens, height] => :handle_lens(parse_lens(lens), :slide(parse_height(height)))
    ["tilt", lens, tilt] => :handle_lens(parse_lens(lens), :tilt(parse_tilt(tilt)))
    ["hood", lens] => :handle_lens(parse_lens(lens), :hood)
    ["unhood", lens] => :handle_lens(parse_lens(lens), :unhood)
    ["unmount", lens] => :handle_lens(parse_lens(lens), :unmount)
    ["undo"] => :undo
    ["look"] => :ask(:look)
    ["watch"] => :ask(:watch)
    ["lenses"] => :ask(:lenses)
    ["trace", lens] => :ask(:trace(parse_lens(lens)))
    ["forecast"] => :ask(:forecast(none))
    ["forecast", day] => :ask(:forecast(day))
    ["almanac"] => :ask(:almanac)
    ["light"] => :ask(:light)
    ["who"] => :ask(:who)
    ["news"] => :ask(:news)
    ["help"] => :ask(:help)
    ["quit"] => :quit
    [verb, ..] => fail explain_misuse(verb)
    [] => fail Refusal.unknown_command
  }
}

fn explain_misuse(verb: Str) -> Refusal {
  for (form, _) in commands {
    if form.cut(' ').0 == verb { return :usage(form) }
  }

  :unknown_command
}

fn parse_name(word: Str) -> Name { Name.of(word) else fail Refusal.bad_name }

fn parse_lens(word: Str) -> Lens { Lens.from_name(word) else fail Refusal.bad_lens }

fn parse_pose(tower: Str, height: Str, tilt: Str) -> Pose {
  Pose { tower: parse_tower(tower), height: parse_height(height), tilt: parse_tilt(tilt) }
}

fn parse_tower(word: Str) -> Tower { parse_number(word, "tower", 1, tower_count) }

fn parse_height(word: Str) -> Height { parse_number(word, "height", min_height, max_height) }

fn parse_tilt(word: Str) -> Tilt { parse_number(word, "tilt", -max_tilt, max_tilt) }

pub fn parse_day(word: Str, today: Day) -> Day fails Refusal {
  parse_number(word, "day", today, today + days_foreseen - 1)
}

fn parse_number(word: Str, what: Str, low: Int, high: Int) -> Int {
  if word.to_int() is some(number) and low <= number <= high { return number }
  fail Refusal.out_of_range(what, low, high)
}

// With a control character, such as CR, a remark could pass for a warning or for someone else's.
fn parse_speech(words: Str) -> Text {
  if words.chars.any(char => char.is_unsafe_to_print()) { fail Refusal.unprintable }
  words
}
