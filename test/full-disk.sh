#!/bin/sh
# A report that couldn't be written whole mustn't pass for one in which nothing moved.
if [ ! -c /dev/full ]; then
  echo "there's no /dev/full" > "$SKIP_FILE"
  exit 0
fi

example="$(dirname "$0")/../example"
"$PROGRAM" "$example/benches.csv" "$example/holes.csv" "$example/samples.csv" > /dev/full 2> errors
[ $? -eq 1 ] && grep '^benches: the output is incomplete: ' errors
