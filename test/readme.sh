#!/bin/sh
# Builds README.md's two scripts in a new project, and runs them and README.md's tests of them. The
# first is run with and without a tray that sticks, and the kinetic one is stopped by signals.
. test/helpers.sh
new_project
stet build -o script

start_reader
./script > table
wait "$reader"
[ "$(wc -l < table)" = 7 ]

start_reader --jammed
if ./script > printed 2> error; then exit 1; fi
wait "$reader"
diff table printed
grep -q 'the read finished, but the plate may still be in the reader' error

sample stet 2 > src/main.tests
stet test

sample stet 3 > src/main.stet
sample stet 4 > src/main.tests
sed 's/may use network, tasks$/&, Clock/' package.stet > granted
mv granted package.stet
stet build -o script
stet test

for signal in INT TERM; do
  start_reader
  interrupt_series "$signal" ./script
  [ "$(cut -d ' ' -f 2 "$work/printed")" = 0.0101 ]
done
