#!/bin/sh
# Checks that the compiler refuses two mistakes in a user's script.
. test/helpers.sh
new_project
stet needs --fix

expect_refusal() {
  if stet build -o script > refusal 2>&1; then exit 1; fi
  grep -q "$1" refusal
}

# A failure between `start` and `collect` would leave the read unfinished.
sample stet 1 | awk '/session.collect/ { print "  session.eject()" } { print }' > src/main.stet
expect_refusal 'not-finished'

# A series needs the clock, which this project hasn't granted.
sample stet 3 > src/main.stet
expect_refusal 'may use .*Clock'
