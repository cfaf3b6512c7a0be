#!/bin/sh
# Runs the built program, $PROGRAM, with real sockets, permissions and signals.
set -eu

daemon=
trap '[ -z "$daemon" ] || kill "$daemon"' EXIT

expect_same() {
  [ "$1" = "$2" ] || { printf 'expected:\n%s\nbut got:\n%s\n' "$2" "$1"; exit 1; }
}

start_daemon() {
  : > daemon.err
  "$PROGRAM" serve camp 2> daemon.err &
  daemon=$!
  for _ in $(seq 200); do
    if grep -q ready daemon.err; then return; fi
    sleep 0.05
  done
  echo "the daemon didn't start: $(cat daemon.err)"
  exit 1
}

umask 022
start_daemon
expect_same "$(stat -c %a camp camp/players.sock camp/private | xargs)" "750 666 700"
expect_same "$(echo status | "$PROGRAM" play camp | head -n 1)" "party is at 0:00"
expect_same "$("$PROGRAM" master camp status | head -n 1)" "party is at 0:00"

kill -TERM "$daemon"
wait "$daemon"
daemon=
expect_same "$(ls camp)" private
