#!/bin/sh
# Builds README.md's first script in a new project, with just the grants that README.md names, and
# runs README.md's tests of it. Then it checks that the fake fails a test that sends a command too
# early, and that the script is refused if a failure could leave its read unfinished. Last, it
# builds and tests README.md's kinetic run, which needs the clock as well.
set -e
package=$PWD
work=$(mktemp -d)
trap 'rm -rf "$work"' EXIT
cd "$work"

mkdir src
awk '/^```/ { fences++; next } fences == 1' "$package/README.md" > src/main.stet
cp "$package/package.stet" .
printf '\nlimits src/main.stet\n  may connect to 127.0.0.1:5025\n' >> package.stet
stet add "$package" lab/platereader || [ $? = 3 ]  # That means that it still needs its grants.
echo '  may use network, tasks' >> package.stet
stet build -o script

awk '/^```/ { fences++; next } fences == 3' "$package/README.md" > src/main.tests
stet test

cat >> src/main.tests <<'END'

test "a command is sent too early" with platereader {
  :connected(link) = take Reader.dial(fake_instrument()) else panic("the fake accepts any dial")
  for command in ["HELLO 1", "LOAD 96"] { expect Reader.send(link, command) is :sent }
}
END
if stet test > failure 2>&1; then exit 1; fi
grep -q 'LOAD 96 was sent while another command awaited its reply' failure
rm src/main.tests

awk '/session.collect/ { print "  session.eject()" } { print }' src/main.stet > misuse
mv misuse src/main.stet
if stet build -o script > refusal 2>&1; then exit 1; fi
grep -q 'not-finished' refusal

awk '/^```/ { fences++; next } fences == 5' "$package/README.md" > src/main.stet
if stet build -o script > refusal 2>&1; then exit 1; fi
grep -q 'may use .*Clock' refusal
sed 's/may use network, tasks$/&, Clock/' package.stet > granted
mv granted package.stet
stet build -o script

awk '/^```/ { fences++; next } fences == 7' "$package/README.md" > src/main.tests
stet test
