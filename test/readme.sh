#!/bin/sh
# Builds README.md's two scripts in a new project, and runs them and README.md's tests of them. The
# first is run with and without a tray that sticks, and the kinetic one is stopped by signals.
. test/helpers.sh
new_project
eval "$(sample sh 2)"

start_reader
tmp/main > table
wait "$reader"
sample text 1 | diff - table

start_reader --jammed
if tmp/main > printed 2> error; then exit 1; fi
wait "$reader"
diff table printed
grep -q 'the read finished, but the plate may still be in the reader' error

sample stet 2 > src/main.tests
stet test

sample stet 3 > src/main.stet
sample stet 4 > src/main.tests
sed 's/may use network, tasks$/&, Clock/' package.stet > granted
mv granted package.stet
stet build
stet test

for signal in INT TERM; do
  start_reader
  interrupt_series "$signal" tmp/main
  [ "$(cut -d ' ' -f 2 "$work/printed")" = 0.0101 ]
done
