#!/bin/sh
# Sends README.md's example with the built program, $PROGRAM, to its own stand-in server.
set -eu

mkdir job
for file in notice.txt opt-out.txt recipients.csv; do cp "$(dirname "$0")/../example/$file" job; done
sed "s/2525/$PORT/" "$(dirname "$0")/../example/job.json" > job/job.json

timeout 60 "$PROGRAM" stand-in --listen "127.0.0.1:$PORT" --show \
  busy.example:recipient:defer:2 gone@fine.example:recipient:refuse flaky.example:end:hang_up:1 \
  > server.out 2> server.err &
server=$!
trap 'kill $server' EXIT
until grep -q listening server.err; do kill -0 $server; sleep 0.1; done

# Runs `send`, which has to exit with 1 and print this summary.
expect_send() {
  code=0
  "$PROGRAM" send job > out 2> err || code=$?
  [ "$code $(cat out)" = "1 $1" ] || { echo "expected $1, but got $code:"; cat out err; exit 1; }
}

# Runs a command, which has to succeed, and whose output has to end with the first argument.
expect_last_line() {
  expected=$1
  shift
  "$PROGRAM" "$@" > out 2>&1
  [ "$(tail -n 1 out)" = "$expected" ] || { echo "expected $expected, but got:"; cat out; exit 1; }
}

expect_kept() {
  kept=$(sed -n 's/^kept \([a-z]*\)@.*/\1/p' server.out | sort | tr '\n' ' ')
  [ "$kept" = "$1 " ] || { echo "expected the server to keep $1, but it kept $kept"; exit 1; }
}

expect_last_line '2 suppressed, 5 waiting' status job
expect_last_line 'The Corner Shop' preview job ann@fine.example

expect_send '3 accepted, 1 refused, 2 suppressed, 1 uncertain'
grep -qxF 'line 8: gus@fine.example: held back: no value for name' err
grep -qF '"ed@flaky.example","uncertain"' job/out/ledger.csv
grep -qxF '  Dear Ann,' server.out

expect_send '3 accepted, 1 refused, 2 suppressed, 1 uncertain'
expect_kept 'ann bo cy ed'

expect_last_line '1 released' release job ed@flaky.example
expect_send '4 accepted, 1 refused, 2 suppressed'
expect_kept 'ann bo cy ed ed'
