#!/bin/sh
# Runs the examples in README.md, which are its indented lines, and compares all that they print.
. "$(dirname "$0")/helpers.sh"

ln -s "$PROGRAM" timekeeper
sed -n 's/^    //p' "$(dirname "$0")/../README.md" > shown
grep '^\$ ' shown > commands

while read -r prompt command; do
  echo "$prompt $command"
  case $command in
    "./timekeeper serve "*) serve . "${command##* }"; cat daemon.err ;;
    *" close") sh -c "$command"; expect_clean_exit ;;
    *) sh -c "$command" 2>&1 || echo "exit $?" ;;
  esac < /dev/null
done < commands > printed

diff shown printed
