#!/bin/sh
# A million junctions are more than one window serves, and their files are read in many pieces.
set -eu
. "$(dirname "$0")/helpers.sh"

"$PROGRAM" generate a.map --junctions 1000000
"$PROGRAM" build a.map a.ch
"$PROGRAM" build a.map 4000.ch --witness-limit 4000
expect_checksums a.map 4000.ch a.ch <<END
2459051670 21280288 a.map
2755531303 47187512 4000.ch
3850926736 47188376 a.ch
END

"$PROGRAM" check a.map a.ch --routes 5

# A map that isn't tidy, or that comes down a pipe, goes to the plain reader.
sed 's/$/ /' a.map > spaced.map
"$PROGRAM" build spaced.map spaced.ch
cmp a.ch spaced.ch
cat a.map | "$PROGRAM" build /dev/stdin piped.ch
cmp a.ch piped.ch

# Damage is found wherever it is, and not only where a route looks.
for at in 4000000 25000000 47187500; do
  cp a.ch damaged.ch
  printf 'damage' | dd of=damaged.ch bs=1 seek=$at conv=notrunc 2> /dev/null
  status=0
  "$PROGRAM" route damaged.ch 0 1 2> message || status=$?
  [ $status = 2 ]
  echo "shortcuts: damaged.ch: its checksum is wrong" | diff - message
done
