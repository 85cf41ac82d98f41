expect parse(" Mount  L 6 34 -80")
  == :handle_lens(:l, :mount(Pose { tower: 6, height: 34, tilt: -80 }))

expect parse("slide a 12") == :handle_lens(:a, :slide(12))
expect parse("tilt a +80") == :handle_lens(:a, :tilt(80))
expect parse("hood b") == :handle_lens(:b, :hood)
expect parse("unhood b") == :handle_lens(:b, :unhood)
expect parse("unmount b") == :handle_lens(:b, :unmount)
expect parse("Undo") == :undo

expect parse("mount m 1 30 0") fails :bad_lens
expect parse("mount a 7 30 0") fails :out_of_range("tower", 1, 6)
expect parse("slide a 11") fails :out_of_range("height", 12, 34)
expect parse("tilt a 81") fails :out_of_range("tilt", -80, 80)
expect parse("tilt a 99999999999999999999") fails :out_of_range("tilt", -80, 80)
expect parse("tilt a 1.5") fails :out_of_range("tilt", -80, 80)
expect parse("mount a") fails :usage("mount LENS TOWER HEIGHT TILT")

test "any words after a command are either understood or refused" (at: u8, words: List<Text>) {
  verb = commands[at % commands.size].0.cut(' ').0
  _ = parse("{verb} {words.join(" ")}") catch refusal {
    expect refusal is not :unknown_command
    return
  }
}

test "a remark loses only the blank space around it" {
  space =
    Char.of(u32(each(9, 10, 11, 12, 13, 32, 0x85, 0xa0, 0x2003, 0x3000))) else panic("a character")
  request = parse("{space}{space}SAY{space}Été{space}") catch :unknown_command { return }
  expect request == :say("Été")
}

expect parse("forecast") == :ask(:forecast(none)) and parse("Forecast 3") == :ask(:forecast("3"))
expect parse("forecast 3 4") fails :usage("forecast [DAY]")
expect parse_day("12", 12) == 12 and parse_day("18", 12) == 18

test "a day has to be one of the seven that begin with today" {
  word = each("11", "19", "-12", "12.5", "soon", "99999999999999999999")
  expect parse_day(word, 12) fails :out_of_range("day", 12, 18)
}
