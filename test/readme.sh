#!/bin/sh
# Builds README.md's first script in a new project, with just the grants that README.md names, runs
# it with and without a tray that sticks, and runs README.md's tests of it. Then it checks that the
# fake fails a test that sends a command too early, and that the script is refused if a failure
# could leave its read unfinished. Last, it builds README.md's kinetic run, which needs the clock as
# well, stops it by signals, and tests it.
. test/helpers.sh
cd "$work"
port=$(python3 -c 'import socket; print(socket.create_server(("127.0.0.1", 0)).getsockname()[1])')

# Prints one of README.md's samples, counting from 1, with that port in it.
sample() {
  awk -v wanted="$1" '/^```/ { fences++; next } fences == 2 * wanted - 1' "$package/README.md" |
    sed "s/5025/$port/"
}

mkdir src
sample 1 > src/main.stet
cp "$package/package.stet" .
printf '\nlimits src/main.stet\n  may connect to 127.0.0.1:%s\n' "$port" >> package.stet
stet add "$package" lab/platereader || [ $? = 3 ]  # That means that it still needs its grants.
echo '  may use network, tasks' >> package.stet
stet build -o script

start_reader
./script > table
wait "$reader"
[ "$(wc -l < table)" = 7 ]

start_reader --jammed
if ./script > printed 2> error; then exit 1; fi
wait "$reader"
diff table printed
grep -q 'the read finished, but the plate may still be in the reader' error

sample 2 > src/main.tests
stet test

cat >> src/main.tests <<'END'

test "a command is sent too early" with platereader {
  :connected(link) = take Reader.dial(fake_instrument()) else panic("the fake accepts any dial")
  for command in ["HELLO 1", "LOAD 96"] { expect Reader.send(link, command) is :sent }
}
END
if stet test > failure 2>&1; then exit 1; fi
grep -q 'LOAD 96 was sent while another command awaited its reply' failure
rm src/main.tests

awk '/session.collect/ { print "  session.eject()" } { print }' src/main.stet > misuse
mv misuse src/main.stet
if stet build -o script > refusal 2>&1; then exit 1; fi
grep -q 'not-finished' refusal

sample 3 > src/main.stet
if stet build -o script > refusal 2>&1; then exit 1; fi
grep -q 'may use .*Clock' refusal
sed 's/may use network, tasks$/&, Clock/' package.stet > granted
mv granted package.stet
stet build -o script

for signal in INT TERM; do
  start_reader
  interrupt_series "$signal" ./script
  [ "$(cut -d ' ' -f 2 printed)" = 0.0101 ]
done

sample 4 > src/main.tests
stet test
