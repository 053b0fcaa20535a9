#!/bin/sh
# Checks what a build does with real links, redirections and pipes.
set -eu

hut='{"id":1,"kind":"shelter","importance":0,"point":[3,4]}'
mill='{"id":2,"kind":"sight","importance":0,"point":[5,6]}'
failures=0

wrong() {
  echo "$1"
  failures=$((failures + 1))
}

exits_with() {
  code=0
  sh -c "$2" > /dev/null 2>&1 || code=$?
  test "$code" = "$1" || wrong "$2: exited with $code, not $1"
}

# However the features arrive, and whatever --out calls their file, they survive.
touch features
ln features hard
ln -s features soft
for build in '"$PROGRAM" build features' '"$PROGRAM" build soft' '< features "$PROGRAM" build -' \
  '<> features "$PROGRAM" build -' 'cat features | "$PROGRAM" build -' \
  'cat features | "$PROGRAM" build /dev/stdin'
do
  for out in features ./features soft hard; do
    echo "$hut" | tee hard > features
    exits_with 2 "$build -o $out"
    echo "$hut" | cmp -s - "$out" || wrong "$build -o $out: the features are lost"
  done
done

# So do features that were filtered on their way in, and those that weren't the input at all.
echo "$hut" > other
for build in 'grep -v sight features | "$PROGRAM" build -' '"$PROGRAM" build other'; do
  for out in features ./features soft hard; do
    printf '%s\n' "$hut" "$mill" | tee hard wanted > features
    exits_with 2 "$build -o $out"
    cmp -s wanted "$out" || wrong "$build -o $out: the features are lost"
  done
done

# A link counts as what it leads to: here nothing, and then a map. A device is just written to.
ln -s target link
for out in link link /dev/null; do
  exits_with 0 "\"\$PROGRAM\" build other -o $out"
done
exits_with 0 'test -L link && "$PROGRAM" list target'

# An empty file has nothing to lose, but only features make a map.
exits_with 1 'touch empty; "$PROGRAM" build - -o empty < /dev/null'
exits_with 0 'test ! -s empty && "$PROGRAM" build other -o empty'

# Descriptor 4 is a pipe whose reader has gone.
mkfifo pipe
exec 3<> pipe 4> pipe 3<&-

# The exit code says what became of the map, whatever becomes of the messages.
echo "$hut" > features
ln -s loop loop
for messages in '' '> /dev/full' '2> /dev/full' '>&4' '2>&4' '>&4 2>&4'; do
  exits_with 0 "\"\$PROGRAM\" build features -o map $messages"
  exits_with 4 "\"\$PROGRAM\" build features -o map --limit 2 $messages"
  for out in loop . none/map features/map "$(printf %0300d 0)"; do
    exits_with 3 "\"\$PROGRAM\" build features -o $out $messages"
  done
done

test "$failures" = 0
