# What the scripts share. Each starts in an empty folder, with the built program's path in PROGRAM.
set -e
here=$(dirname "$0")

fail() {
  echo "$*" >&2
  exit 1
}

# Takes the seconds of processor time allowed on all cores together, what to call the run if it
# fails, and the program's arguments. Its warnings are left in the file `err`.
run_within() (
  seconds=$1 name=$2
  shift 2
  (ulimit -t "$seconds"; exec "$PROGRAM" "$@" 2> err) || {
    grep -v ': warning: ' err >&2 || true
    fail "too slow, or failed: $name: $*"
  }
)

# Takes what to call the output if it differs, what cksum should print, and the output's files.
check_sum() (
  name=$1 sum=$2
  shift 2
  test "$(cat "$@" | cksum)" = "$sum" || fail "the output has changed: $name"
)

# Reads rows of --csv, and takes a command that runs the program on their factory. A worksheet comes
# from the plain version, which has to find the same margin for each of those lots.
check_margins() {
  while IFS=, read -r lot _ _ method _ _ margin _; do
    "$@" --lot "$lot" > worksheet
    tr -d , < worksheet | grep -q "^$(echo "$method" | tr _ .) .* $margin\$" ||
      fail "the worksheet of $lot has another margin"
  done
}
