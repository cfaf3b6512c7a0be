const player = Viewer.player()

expect parse(player, "  ") == :nothing

expect parse(player, "Do  Éclaireurs 1H5m\tpick the  Lock")
  == :change(:act("éclaireurs", Action { name: "pick the Lock", left: 65 }))

expect parse(player, "do party 10m") fails Mistake.wrong_operands(:do)
expect parse(player, "do party 10 search") fails Mistake.bad_span
expect parse(player, "do refused: 10m search") fails Mistake.bad_name

test "a line that could take over a terminal is refused" {
  ending: [u8] = each("\u{1b}[2J".bytes, "\u{9b}2J".bytes, "\u{202e}".bytes, [0xff])
  expect parse(player, concat(["do party 1m wave ", ending])) fails Mistake.unprintable
}

test "a tab, a form feed or a CR counts as a space" {
  expect parse(player, "drop{each("\t", "\u{c}", "\r")}party") == :change(:drop("party"))
}

expect parse(player, "close") fails Mistake.masters_only
expect parse(Viewer.master(), "close") == :close
expect parse(player, "event +5m boom") fails Mistake.bad_time
expect parse(player, "secret stop ann poison") fails Mistake.masters_only

test "a slip of the game master's doesn't make a secret public" {
  master = Viewer.master()
  expect parse(master, "secret do party 5m plot") fails Mistake.wrong_operands(:secret)
  expect parse(master, "event 0:30 secret ambush") fails Mistake.misplaced_secret
  expect parse(master, "start ann 5m Secret poison") fails Mistake.misplaced_secret
}

expect parse(player, "split \u{a0} ann") fails Mistake.bad_name
