# What the scripts share. Each runs the built program, $PROGRAM, starting in an empty folder.
set -eu

daemon=
trap '[ -z "$daemon" ] || kill "$daemon"' EXIT

expect_same() {
  [ "$1" = "$2" ] || { printf 'expected:\n%s\nbut got:\n%s\n' "$2" "$1" >&2; exit 1; }
}

# Starts a daemon, and waits until it's ready. It takes the folder to work in, and then the
# campaign's path from there.
serve() {
  : > daemon.err
  (cd "$1" && exec "$PROGRAM" serve "$2") 2> daemon.err &
  daemon=$!
  for _ in $(seq 200); do
    if [ -s daemon.err ]; then break; fi
    sleep 0.05
  done
  expect_same "serve $2 in $1: $(cat daemon.err)" "serve $2 in $1: ready"
}

expect_clean_exit() {
  wait "$daemon"
  daemon=
}
