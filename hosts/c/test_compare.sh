# Tests the sample caller, whose path is the first argument. The second is a build with test_getline.c.
set -eu

compare=$1
golden=$PWD/golden
work=$(mktemp -d)
trap 'rm -r "$work"' EXIT
cd "$work"

# Runs the caller, and expects an exit code and some words on its standard error.
expect() {
  code=$1 words=$2
  shift 2
  status=0
  "$compare" "$@" >found 2>log || status=$?
  if [ "$status" != "$code" ] || ! grep -q "$words" log; then
    echo "compare $*: expected $code and '$words', but got $status and: $(cat log)"
    exit 1
  fi
}

seq -f 'item-%07.0f	in stock' 200000 >shore
sed -e '/item-0000007/d' -e '/item-0150000/s/in stock/sold out/' -e '$a towel	in stock' shore >ship
printf 'missing\titem-0000007\nchanged\titem-0150000\nextra\ttowel\n' >expected

expect 0 'Finished. Round trips: 3\.' ship shore
cmp found expected

# After an outage, another process has only the rest to do.
expect 1 'progress is saved' ship shore checkpoint 1
cmp found /dev/null
expect 0 'Round trips: 2\.' ship shore checkpoint
cmp found expected
test ! -e checkpoint

# The release before listings had counts took three round trips for these, and saved after the first.
seq -f 'item-%.0f	in stock' 100000 299999 >large_ship
sed '/item-250000/s/in stock/sold out/' large_ship >large_shore
expect 0 'Finished. Round trips: 3\.' large_ship large_shore
printf 'changed\titem-250000\n' | cmp found -
cp "$golden/large_pair_after_one_trip" checkpoint
expect 0 'Finished. Round trips: 2\.' large_ship large_shore checkpoint
printf 'changed\titem-250000\n' | cmp found -

# A key changes during the outage, in a range that was already settled.
expect 1 'progress is saved' ship shore checkpoint 1
sed -i '/item-0080000/s/in stock/sold out/' shore
expect 0 'started again' ship shore checkpoint
sed '1a changed	item-0080000' expected | cmp found -

expect 1 'progress is saved' ship shore checkpoint 1
truncate -s -1 checkpoint
expect 2 "isn't a usable checkpoint" ship shore checkpoint

expect 0 'Finished' /dev/null /dev/null
cmp found /dev/null

printf 'a\t1\na\t2\n' >repeated
expect 2 'a key is repeated' repeated shore
expect 2 'No such file' ship nowhere
expect 2 'usage' ship

# A key may be empty, a value may have a tab, and the lines may be in any order or lack the last newline.
printf '\t1\na\tx\ty\nb\t2' >odd_ship
printf 'b\t2\na\tx\tz\n' >odd_shore
expect 0 'Finished' odd_ship odd_shore
printf 'extra\t\nchanged\ta\n' | cmp found -

printf 'a\t1\nb\n' >no_tab
expect 2 'a line has no tab' no_tab odd_shore
printf 'a\t1\000x\n' >zero_byte
expect 2 'a line has a zero byte' zero_byte odd_shore

for round_trips in 0 2x; do
  expect 2 "isn't a positive number" ship shore unwritten "$round_trips"
  test ! -e unwritten
done

# There's no room to save a later checkpoint, so the earlier one has to be left to go on from.
sed '/000	/s/in stock/sold out/' ship >repriced
rm checkpoint
expect 1 'progress is saved' repriced shore checkpoint 1
(trap '' XFSZ && ulimit -f 1 && expect 2 'File too large' repriced shore checkpoint 1)
expect 0 'Finished' repriced shore checkpoint

# Wherever a save stops, by an error or by a kill, the checkpoint is the old one or the new one.
expect 1 'progress is saved' repriced shore older 1
cp older newer
expect 1 'progress is saved' repriced shore newer 1
for blocks in $(seq 0 $(($(wc -c <newer) / 512 + 1))); do
  for on_limit in '' -; do
    cp older checkpoint
    status=0
    sh -c 'trap "$1" XFSZ; ulimit -c 0; ulimit -f "$2"; "$3" repriced shore checkpoint 1' \
      sh "$on_limit" "$blocks" "$compare" >/dev/null 2>&1 || status=$?
    if [ "$status" = 1 ]; then cmp checkpoint newer; else cmp checkpoint older; fi
  done
done
cmp checkpoint newer

# Output that can't be written is noticed, whichever line is the one that fills the buffer.
for count in $(seq 400); do
  head -n "$count" shore >first
  status=0
  "$compare" /dev/null first >/dev/full 2>log || status=$?
  if [ "$status" != 2 ] || ! grep -q 'standard output: No space' log; then
    echo "$count differences were lost on a full disk, and it gave $status and: $(cat log)"
    exit 1
  fi
done

# A catalog that can't be read to its end isn't taken for a shorter one.
printf 'a\t1\nhuge\t1\nz\t1\n' >long
(compare=$2 && expect 2 'long: Cannot allocate memory' first long)
