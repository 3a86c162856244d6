#!/bin/sh
# Reads a whole 1536-well plate over real TCP, from a reader that shares no code with the package.
. test/helpers.sh
stet build demo/main.stet -o "$work/demo"

start_reader
"$work/demo" --reader "$address" --format wells-1536 AF48:A1 > "$work/table"
wait "$reader"

row=0
dropped=
for letters in A B C D E F G H I J K L M N O P Q R S T U V W X Y Z AA AB AC AD AE AF; do
  row=$((row + 1))
  dropped="$dropped ${letters}3"
  for column in $(seq 48); do
    if [ "$letters$column" = B2 ]; then
      printf 'B2\tover range\n'
    else
      printf '%s\t0.%02d%02d\n' "$letters$column" "$row" "$column"
    fi
  done
done > "$work/expected"
diff "$work/expected" "$work/table"

printf 'HELLO 1\nLOAD 1536\nMODE ABS 450\nRESEND%s\nEJECT\n' "$dropped" > "$work/expected"
grep -v -e '^listening ' -e '^READ ' "$work/commands" | diff "$work/expected" -

# Nothing is listening now.
if "$work/demo" --reader "$address" A1 2> "$work/error"; then exit 1; fi
grep -q "couldn't reach the reader" "$work/error"
