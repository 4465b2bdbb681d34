#!/bin/sh
# Runs the built program, $PROGRAM, in an empty folder.
set -e

# Each line that doesn't suit the moment is refused, so these reach the end of any play.
idle_player() {
  for _ in $(seq 40); do printf 'wait\nready\n'; done
}

# Every level finishes a play, and beats a player who does nothing.
for level in easy normal hard; do
  idle_player | timeout 60 "$PROGRAM" --level $level --seed 1 > out
  grep -q '^The rival wins' out
  grep -q "^Record of the play (level $level, seed 1)" out
done

# Through pipes, each prompt arrives before the program waits for its answer.
mkfifo to_game from_game
timeout 60 "$PROGRAM" --seed 1 < to_game > from_game &
game=$!
exec 3> to_game 4< from_game

await() {
  while read -r line <&4; do
    case $line in "$1"*) return ;; esac
  done
  echo "never saw: $1"
  exit 1
}

await 'Your move?'
echo 'b1 b2' >&3
await 'Your swaps?'
echo 'swap c1 fool' >&3
await 'Your heads: WOLF a1, KING b2, FOOL c1'
echo 'quit' >&3
await 'Record of the play'
wait $game

# A line of 20 MB is refused like any other mistake, and the play goes on.
{ head -c 20000000 /dev/zero | tr '\0' 'a'; printf '\nb1 b2\n'; } | "$PROGRAM" > out
grep -q "^That isn't a command" out
grep -q 'FOOL walks b1-b2' out

# Input that can't be read, here a folder, is reported with exit code 1.
status=0
"$PROGRAM" < . > out 2> err || status=$?
test $status = 1
grep -q '^heads-will-swap: ' err
