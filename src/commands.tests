expect parse("  ") == :nothing

expect parse("Do  Éclaireurs 1H5m\tpick the  Lock")
  == :change(:act("éclaireurs", 65, "pick the Lock"))

expect parse("do party 10m") fails Mistake.wrong_operands(:do)
expect parse("do party 10 search") fails Mistake.bad_span
expect parse("do refused: 10m search") fails Mistake.bad_name

test "a line that could take over a terminal is refused" {
  ending: [u8] = each("\u{1b}[2J".bytes, "\u{9b}2J".bytes, "\u{202e}".bytes, [0xff])
  expect parse(concat(["do party 1m wave ", ending])) fails Mistake.unprintable
}
