#!/bin/sh
# Plays the built program, $PROGRAM, in an empty folder.
set -eu

# expect_equal WHAT EXPECTED ACTUAL
expect_equal() {
  [ "$3" = "$2" ] || { echo "expected $1 to be $2, but got $3"; exit 1; }
}

# These check the last game, which left what it printed in the file `out`.
expect_text() {
  grep -qF -- "$1" out || { echo "expected '$1', but got: $(cat out)"; exit 1; }
}
expect_lines() { expect_equal "the number of lines with '$2'" "$1" "$(grep -c -- "$2" out)"; }
expect_treats_left() {
  expect_equal 'the last prompt' "You have $1 treats. What now?" "$(tail -n 4 out | head -n 1)"
}

# The exit code is kept in a file, so that it outlasts a pipeline.
keep_exit_code() {
  status=0
  "$@" || status=$?
  echo "$status" > status
}
expect_exit_code() { expect_equal 'the exit code' "$1" "$(cat status)"; }

# play_within SECONDS OPTIONS... fails if the game takes more than that much work.
play_within() { (ulimit -t "$1"; shift; exec "$PROGRAM" "$@") > out; }

# The prompt has to arrive while the program is waiting, even through a pipe.
mkfifo keys screen
timeout 30 "$PROGRAM" --seed 7 < keys > screen &
exec 3> keys 4< screen
while read -r line <&4; do
  case $line in *'What now?') break ;; esac
done
echo 'submit soot quill wart' >&3
cat <&4 > out
wait $!
expect_text 'You proposed to Soot'
expect_text 'The Silver Broom goes to'

# A line of ten million bytes, and one that isn't UTF-8, are only mistakes.
{ head -c 10000000 /dev/zero | tr '\0' x; printf '\n\377\nsubmit soot\n'; } | "$PROGRAM" > out
expect_text 'The Silver Broom goes to'

# The fullest and the most swayed notebooks are answered within a second of work, for the whole game.
for treats in 'ask m,ask s,ask q,ask v,ask p' 'ask m,feed m,feed m' 'ask s,feed s,ask a,tempt a p'; do
  for seed in 1 2 3 4 5; do
    echo "$treats,try,submit m s" | tr , '\n' | play_within 1 --seed $seed
    expect_text 'THE CRYSTAL BALL (200 guesses'
    expect_text 'The Silver Broom goes to'
  done
done

# So are they on the last day of a term, when everyone empties her purse.
for seed in 1 2 3 4 5; do
  echo 'submit m,next,ask m,ask s,ask q,ask v,ask p,ask w,try,submit m s' | tr , '\n' |
    play_within 1 --seed $seed --days 2
  expect_text 'THE CRYSTAL BALL (200 guesses'
  expect_text 'The Golden Cauldron goes to'
done

# The longest term's 150 treats can all be saved for its last day, and spent one at a time.
save_and_splurge() {
  for day in $(seq 29); do printf 'submit m\nnext\n'; done
  printf 'ask %s\n' m s q v p w a
  for round in $(seq 60); do printf 'tempt a %s\n' m s q v p w; done
}
{ save_and_splurge; printf 'try\nsubmit m\n'; } | play_within 30 --seed 7 --days 30
expect_text 'You have 150 treats.'
expect_text 'You have 0 treats.'
expect_text 'The Golden Cauldron goes to'

# All but the seven that went on asking can be taken back, and no more.
{ save_and_splurge; yes undo | head -n 200; } | play_within 30 --seed 7 --days 30
expect_lines 143 '^You take back 1 treat'
expect_treats_left 143

# So can 139 of them from behind four more asks.
{ save_and_splurge; yes undo | head -n 4; printf 'ask %s\n' b c d e; yes undo | head -n 200; } |
  play_within 30 --seed 7 --days 30
expect_text "You can't take back asking Edith"
expect_treats_left 139

# Input that can't be read, such as a folder, ends the day with 2, and its seed isn't told.
keep_exit_code "$PROGRAM" --seed 7 < . > out 2>&1
expect_exit_code 2
expect_text 'familiars: "standard input"'
expect_lines 0 seed

# A reader that goes away ends the game with 141. The simulated machine can't show that, since there
# a closed pipe doesn't end a program that catches Ctrl-C.
yes look | keep_exit_code timeout 30 "$PROGRAM" --seed 7 | head -n 1 > out
expect_exit_code 141
