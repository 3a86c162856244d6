# What the scripts here share. Each begins with `. test/helpers.sh`, in the package's folder.
set -e
package=$PWD
work=$(mktemp -d)
trap 'kill "$reader" 2>/dev/null || true; rm -rf "$work"' EXIT

# The stand-in takes any port that's free, unless a script sets this.
port=0

# Starts the stand-in with these options, and waits until it's listening. This sets $reader to its
# process and $address to its address. The commands that it gets go to $work/commands.
start_reader() {
  : > "$work/commands"
  python3 "$package/demo/stand_in.py" "$port" "$@" > "$work/commands" &
  reader=$!
  until [ -s "$work/commands" ]; do
    kill -0 "$reader"
    sleep 0.1
  done

  address=$(sed -n 's/^listening on //p' "$work/commands")
}

# Runs a kinetic script, and sends it a signal such as INT once it has finished two reads. It has to
# fail, say that it was canceled, and eject the plate. What it prints goes to $work/printed.
interrupt_series() {
  signal=$1
  shift
  if python3 "$package/test/interrupt.py" "$signal" "$work/commands" 2 "$@" \
    > "$work/printed" 2> "$work/error"; then exit 1; fi
  wait "$reader"

  grep -q 'the series failed with 2 tables finished: the task was canceled' "$work/error"
  [ "$(tail -n 1 "$work/commands")" = EJECT ]
}

# Prints one of README.md's samples in a language, counting from 1, with $port in it.
sample() {
  awk -v opening="\`\`\`$1" -v wanted="$2" '
    /^```/ { is_wanted = $0 == opening && ++count == wanted; next }
    is_wanted
  ' "$package/README.md" | sed "s/5025/$port/"
}

# Follows README.md's steps to a new project that holds its first script, and stays in that folder.
# The script has its reader's address built in, so this chooses $port.
new_project() {
  port=$(python3 -c 'import socket; print(socket.create_server(("127.0.0.1", 0)).getsockname()[1])')
  DRIVER=$package
  cd "$work"
  eval "$(sample sh 1)"
  sample stet 1 > src/main.stet
}
