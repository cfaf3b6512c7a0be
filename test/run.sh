#!/bin/sh
# Runs the built program, $PROGRAM, with real sockets, permissions and signals.
. "$(dirname "$0")/helpers.sh"

play() { "$PROGRAM" play camp "$@"; }
master() { "$PROGRAM" master camp "$@"; }

umask 022
serve . camp
master add party ann bo > /dev/null
echo "secret start ann 2h poison" | master > /dev/null
expect_same "$(stat -c %a camp camp/players.sock camp/private camp/private/story.json | xargs)" \
  "750 666 700 600"

# Four terminals act at once, and then the daemon is killed.
players=
for _ in 1 2 3 4; do
  yes "do party 1m dig" | head -n 15 | play > /dev/null &
  players="$players $!"
done
for player in $players; do wait "$player"; done
kill -KILL "$daemon"
wait "$daemon" 2> /dev/null || true
chmod 644 camp/private/story.json  # as a restored backup might be
serve . camp
expect_same "$(stat -c %a camp/private/story.json)" 600
expect_same "$(play status | head -n 2)" "party is at 1:00
  ann"
expect_same "$(master status | sed -n 2p)" "  ann: poison [secret] (1h left)"

# The most timers that players may have, on the longest lines.
name=$(printf '%01010d' 0)
yes "start bo 1h $name" | head -n 1000 | play > /dev/null
expect_same "$(play event 9:00 one more || true)" "refused: 1000 timers are running already"
echo "secret event 9:00 one more" | master > /dev/null
expect_same "$(play do party 1h rest | grep -c 'runs out at 2:00')" 1000
expect_same "$(master undo | grep -c 'runs out at 2:00')" 1001

# The largest interrupt takes them all away, and brings as many back. Scouts stays behind, so the
# event has to wait, and is one more timer unless it's secret.
play split scouts ann > /dev/null
play do party 1h rest > /dev/null
yes "start bo 1h $name" | head -n 1000 | play > /dev/null
expect_same "$(master interrupt 1:30 roar | head -n 1)" "refused: 1000 timers are running already"
echo "secret interrupt 1:30 roar" | master > news
expect_same "$(grep -c 'is taken back' news) $(grep -c 'is back, and lasts until 2:00' news)" \
  "1000 1000"
expect_same "$(master undo | grep -c "^Taken back: bo's")" 2000
expect_same "$(play do party 1h rest | grep -c 'runs out at 3:00')" 1000
expect_same "$(master interrupt 2:30 roar | head -n 1)" \
  "refused: with those that would be back, more than 1000 timers would be running"

# The longest explore, with each of the most timers making a stop of its own.
echo "secret cancel one more" | master > /dev/null
for minute in $(seq 1000); do echo "start bo ${minute}m ${name%0000}"; done | play > /dev/null
{ echo "explore party 999999d wander"; yes "resume party" | head -n 1000; } | play > news
expect_same "$(grep -c 'is held at' news) $(grep -c 'runs out at' news)" "1000 1000"
expect_same "$(play status | head -n 1)" "party is at 999999d03:00"

kill -TERM "$daemon"
expect_clean_exit
expect_same "$(ls camp)" private
expect_same "$(echo camp/private/*)" "camp/private/lock camp/private/story.json"
