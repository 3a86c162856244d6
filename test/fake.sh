#!/bin/sh
# Checks that the fake fails a user's test that sends a command while another awaits its reply. A
# test can't expect its own failure, so this can't go in tests/fake.tests.
. test/helpers.sh
new_project
echo 'fn main() {}' > src/main.stet

cat > src/main.tests <<'END'
import lab/platereader { Reader, fake_instrument }

test "a command is sent too early" with platereader {
  :connected(link) = take Reader.dial(fake_instrument()) else panic("the fake accepts any dial")
  for command in ["HELLO 1", "LOAD 96"] { expect Reader.send(link, command) is :sent }
}
END
if stet test > failure 2>&1; then exit 1; fi
grep -q 'LOAD 96 was sent while another command awaited its reply' failure
