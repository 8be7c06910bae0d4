# What the shell scripts here share. Each tries the built program, $PROGRAM, against the real kernel,
# and runs in an empty folder. A scene begins with `prepare`, and needs nothing from those before it.
set -eu

watcher=
trap '[ -z "$watcher" ] || kill -KILL "$watcher" 2> /dev/null' EXIT

# These judge what the program printed, which is in the file out.
fail() { echo "$scene: $1"; cat out; exit 1; }
expect() { grep -qF -- "$1" out || fail "expected '$1'"; }
refuse() { ! grep -qF -- "$1" out || fail "didn't expect '$1'"; }

await() {
  for _ in $(seq 600); do
    if grep -qF -- "$1" out; then return; fi
    sleep 0.05
  done
  fail "never printed '$1'"
}

# Names a scene, and gives it a folder, work, that holds one document.
prepare() { scene=$1; rm -rf work; mkdir work; seq 1000 > work/doc.txt; }

# Starts to watch that folder, with just these options.
start_with() { : > out; "$PROGRAM" watch work "$@" > out & watcher=$!; await Watching; }

# The same, with times so long that a slow machine can't split a save.
start() { start_with --quiet 5s --patience 10s "$@"; }

stop() { kill -TERM "$watcher"; wait "$watcher" || fail "exit code $?"; watcher=; }
step() { sleep 0.3; }

# Holds the watcher still, so that it gets to a save only when that's over.
freeze() { kill -STOP "$watcher"; step; }
thaw() { kill -CONT "$watcher"; step; }
