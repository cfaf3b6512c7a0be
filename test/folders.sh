#!/bin/sh
# Serves a campaign with the built program, $PROGRAM, by each way of writing its folder's path.
. "$(dirname "$0")/helpers.sh"

# Like `serve`, each of these takes the folder to work in, and then the campaign's path from there.
close() {
  (cd "$1" && "$PROGRAM" master "$2" close)
  expect_clean_exit
}

members() { (cd "$1" && "$PROGRAM" play "$2" status) | sed -n 's/^  //p'; }

expect_to_be_taken() {
  expect_same "$(cd "$1" && timeout 10 "$PROGRAM" serve "$2" 2>&1 || echo "exit $?")" \
    "timekeeper: another daemon is keeping this campaign's time
exit 1"
}

serve . crypt
"$PROGRAM" master crypt add party ann > /dev/null
close . crypt

# However the path is written, it opens the one campaign, and keeps out a daemon by any other path.
ln -s crypt link
mkdir other
ways="crypt:. crypt:./ crypt:./. crypt:../crypt crypt:private/.. crypt/private:.. crypt/private:../
  crypt/private:./.. .:crypt .:crypt/ .:crypt/. .:crypt/./ .:crypt//. .:./crypt .:other/../crypt
  .:crypt/private/.. .:crypt/./private/.. .:other/./../crypt .:link .:link/. link:."
for way in $ways ".:$PWD/crypt/."; do
  serve "${way%%:*}" "${way#*:}"
  expect_same "$(members . crypt) $(members "${way%%:*}" "${way#*:}")" "ann ann"
  for rival in $ways; do expect_to_be_taken "${rival%%:*}" "${rival#*:}"; done
  close "${way%%:*}" "${way#*:}"
done

# An empty folder gets a new campaign.
for way in empty:. empty:./ empty/below:.. .:empty/.; do
  rm -rf empty
  mkdir -p empty "${way%%:*}"
  serve "${way%%:*}" "${way#*:}"
  expect_same "$("$PROGRAM" play empty status | head -n 1)" "party is at 0:00"
  close "${way%%:*}" "${way#*:}"
done

# A path may begin with any punctuation but @. One that begins with a dash or a slash means
# something else.
for mark in '!' '"' '#' '$' % '&' "'" '(' ')' '*' + , . : ';' '<' = '>' '?' '[' '\' ']' ^ _ '`' \
    '{' '|' '}' '~' ./@; do
  serve . "${mark}z"
  "$PROGRAM" master "${mark}z" add party ann > /dev/null
  expect_same "$(members . "${mark}z")" ann
  close . "${mark}z"
done

mkdir @home
for path in @ @y @z @home/crypt; do
  for mode in serve play master; do
    expect_same "$(timeout 10 "$PROGRAM" $mode $path < /dev/null 2>&1 || echo "exit $?")" \
      "timekeeper: a folder's path can't begin with @, so write ./$path
exit 2"
  done
done
expect_same "$(echo @*) $(ls @home)" "@home @z "
serve . ./@home/crypt
close . ./@home/crypt

# The longest relative path.
longest=$(printf '%085d' 0)
serve . "$longest"
close . "./$longest"
expect_same "$(timeout 10 "$PROGRAM" serve "${longest}0" 2>&1 | grep -o 'path is too long')" \
  "path is too long"
