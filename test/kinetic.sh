#!/bin/sh
# Runs two series on a whole 1536-well plate over real TCP, by the real clock. Then it stops a
# series with each of SIGINT and SIGTERM.
. test/helpers.sh
stet build demo/kinetic.stet -o "$work/kinetic"

# Runs 10 cycles at these wavelengths on a new reader, and checks the tables.
run_series() {
  start_reader
  "$work/kinetic" --reader "$address" --format wells-1536 --cycles 10 --interval 300ms "$@" \
    > "$work/tables"
  wait "$reader"

  # Each read's values are 1 more than the last's, and no cycle is early.
  awk -F '\t' -v listed="$*" '
    BEGIN { count = split(listed, wavelengths, " ") }
    {
      read = int((NR - 1) / 1536)
      row = int((NR - 1) % 1536 / 48) + 1
      column = (NR - 1) % 48 + 1
      well = sprintf("%s%c%d", row > 26 ? "A" : "", 65 + (row - 1) % 26, column)
      value = well == "B2" ? "over range" : sprintf("%d.%02d%02d", read, row, column)
      cycle = int(read / count)
      wavelength = wavelengths[read % count + 1]
      if ($1 != cycle || $2 < 300 * cycle || $3 !~ wavelength || $4 != well || $5 != value) {
        print "wrong line " NR ": " $0
        exit 1
      }
    }
    END { if (NR != 10 * count * 1536) exit 1 }
  ' "$work/tables"
}

run_series 450 620
{
  printf 'HELLO 1\nLOAD 1536\n'
  for _ in $(seq 9); do printf 'MODE ABS 450\nKEEP\nMODE ABS 620\nKEEP\n'; done
  printf 'MODE ABS 450\nKEEP\nMODE ABS 620\nEJECT\n'
} > "$work/expected"
grep -v -e '^listening ' -e '^READ ' -e '^RESEND ' "$work/commands" | diff "$work/expected" -

run_series 450
{
  printf 'HELLO 1\nLOAD 1536\nMODE ABS 450\n'
  for _ in $(seq 9); do printf 'KEEP\n'; done
  printf 'EJECT\n'
} > "$work/expected"
grep -v -e '^listening ' -e '^READ ' -e '^RESEND ' "$work/commands" | diff "$work/expected" -

for signal in INT TERM; do
  start_reader
  interrupt_series "$signal" "$work/kinetic" --reader "$address" --cycles 30 --interval 2s 450
  { yes 0 | head -n 96; yes 1 | head -n 96; } > "$work/expected"
  cut -f 1 "$work/printed" | diff -q "$work/expected" -
done
