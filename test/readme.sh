#!/bin/sh
# Builds README.md's first script in a new project, with just the grants that README.md names. Then
# it checks that the same script is refused if a failure could leave its read unfinished.
set -e
package=$PWD
work=$(mktemp -d)
trap 'rm -rf "$work"' EXIT
cd "$work"

mkdir src
awk '/^```/ { fences++; next } fences == 1' "$package/README.md" > src/main.stet
cp "$package/package.stet" .
printf '\nlimits src/main.stet\n  may connect to 127.0.0.1:5025\n' >> package.stet
stet add "$package" lab/platereader || [ $? = 3 ]  # That means that it still needs its grants.
echo '  may use network, tasks' >> package.stet
stet build -o script

awk '/session.collect/ { print "  session.eject()" } { print }' src/main.stet > misuse
mv misuse src/main.stet
if stet build -o script > refusal 2>&1; then exit 1; fi
grep -q 'not-finished' refusal
