#!/bin/sh
# Runs each command of the built program on a small island.
set -eu

cat > island.jsonl <<'END'
{"id":1,"kind":"sea","importance":9,"area":[[[0,0],[64,0],[64,64],[0,64]],[[20,20],[44,20],[32,44]]]}
{"id":2,"kind":"sight","importance":1,"point":[30,25],"properties":{"name":"Old Mill"}}
{"id":3,"kind":"shelter","importance":0,"point":[34,30]}
END

"$PROGRAM" build - -o island.map --max-zoom 2 --tile-size 16 --limit 45 < island.jsonl
test "$("$PROGRAM" omitted island.map 0/0/0)" = '0/0/0: sight 2, importance 1, "Old Mill"'
"$PROGRAM" list island.map | grep -F '2/0..3/0: 18 bytes'
"$PROGRAM" inspect island.map 2/2/1 | grep -x '  move 2,14'
"$PROGRAM" sketch island.map 0/0/0 | grep '^|~.*S.*~|$'

code=0
"$PROGRAM" build island.jsonl --out island.map --max-zoom 0 --limit 5 2> warnings || code=$?
test "$code" = 4
grep -F 'tile 0/0/0 is over the limit of 5 bytes' warnings
"$PROGRAM" inspect island.map 0/0/0 | grep -x 'shelter 3, importance 0'

# The warning isn't lost when nobody reads the summary. The input waits until the reader has gone.
mkfifo input
"$PROGRAM" build - -o island.map --max-zoom 0 --limit 5 < input 2> warnings |
  { exec <&-; cat island.jsonl > input; }
grep -F 'tile 0/0/0 is over the limit of 5 bytes' warnings

# The largest sea there can be, with the default options.
far=1000000000
echo "{\"id\":1,\"kind\":\"sea\",\"importance\":0,\"area\":[[[-$far,-$far],[$far,-$far],[$far,$far],[-$far,$far]]]}" |
  "$PROGRAM" build - -o ocean.map
"$PROGRAM" inspect ocean.map 4/-200000/200000 | grep -x '  move 0,0 line 4096,0 4096,4096 0,4096 close'
