#!/bin/sh
# Plays the built program, $PROGRAM, in an empty folder.
set -eu

expect_text() {
  grep -qF -- "$1" out || { echo "expected '$1', but got: $(cat out)"; exit 1; }
}

# The prompt has to arrive while the program is waiting, even through a pipe.
mkfifo keys screen
timeout 30 "$PROGRAM" --seed 7 < keys > screen &
exec 3> keys 4< screen
while read -r line <&4; do
  case $line in *'What now?') break ;; esac
done
echo 'submit soot quill wart' >&3
cat <&4 > out
wait $!
expect_text 'You proposed to Soot'
expect_text 'The Silver Broom goes to'

# A line of ten million bytes, and one that isn't UTF-8, are only mistakes.
{ head -c 10000000 /dev/zero | tr '\0' x; printf '\n\377\nsubmit soot\n'; } | "$PROGRAM" > out
expect_text 'The Silver Broom goes to'

# The fullest and the most swayed notebooks are answered within a second of work, for the whole game.
for treats in 'ask m,ask s,ask q,ask v,ask p' 'ask m,feed m,feed m' 'ask s,feed s,ask a,tempt a p'; do
  for seed in 1 2 3 4 5; do
    echo "$treats,try,submit m s" | tr , '\n' | (ulimit -t 1; exec "$PROGRAM" --seed $seed) > out
    expect_text 'THE CRYSTAL BALL (200 guesses'
    expect_text 'The Silver Broom goes to'
  done
done

# So are they on the last day of a term, when everyone empties her purse.
for seed in 1 2 3 4 5; do
  echo 'submit m,next,ask m,ask s,ask q,ask v,ask p,ask w,try,submit m s' | tr , '\n' |
    (ulimit -t 1; exec "$PROGRAM" --seed $seed --days 2) > out
  expect_text 'THE CRYSTAL BALL (200 guesses'
  expect_text 'The Golden Cauldron goes to'
done

# The longest term's 150 treats can all be saved for its last day, and spent one at a time.
save_and_splurge() {
  for day in $(seq 29); do printf 'submit m\nnext\n'; done
  printf 'ask %s\n' m s q v p w a
  for round in $(seq 60); do printf 'tempt a %s\n' m s q v p w; done
}
{ save_and_splurge; printf 'try\nsubmit m\n'; } |
  (ulimit -t 30; exec "$PROGRAM" --seed 7 --days 30) > out
expect_text 'You have 150 treats.'
expect_text 'You have 0 treats.'
expect_text 'The Golden Cauldron goes to'

# All but the seven that went on asking can be taken back, and no more.
{ save_and_splurge; yes undo | head -n 200; } |
  (ulimit -t 30; exec "$PROGRAM" --seed 7 --days 30) > out
[ "$(grep -c '^You take back 1 treat' out)" = 143 ] || { echo "expected 143 refunds"; exit 1; }
tail -n 4 out | grep -qF 'You have 143 treats.' || { echo "expected to end with 143 treats"; exit 1; }

# So can 139 of them from behind four more asks.
{ save_and_splurge; yes undo | head -n 4; printf 'ask %s\n' b c d e; yes undo | head -n 200; } |
  (ulimit -t 30; exec "$PROGRAM" --seed 7 --days 30) > out
expect_text "You can't take back asking Edith"
tail -n 4 out | grep -qF 'You have 139 treats.' || { echo "expected to end with 139 treats"; exit 1; }

# Input that can't be read, such as a folder, ends the day with 2 and no matching.
status=0
"$PROGRAM" --seed 7 < . > out 2>&1 || status=$?
[ "$status" = 2 ] || { echo "expected exit code 2, but got $status"; exit 1; }
expect_text 'familiars: "standard input"'
if grep -q seed out; then echo "a day that didn't end printed its seed"; exit 1; fi

# A reader that goes away ends the game with 141. The simulated machine can't show that, since there
# a closed pipe doesn't end a program that catches Ctrl-C.
{
  status=0
  yes look | timeout 30 "$PROGRAM" --seed 7 || status=$?
  echo "$status" > status
} | head -n 1 > out
[ "$(cat status)" = 141 ] || { echo "expected exit code 141, but got $(cat status)"; exit 1; }
