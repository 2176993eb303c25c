# What several scripts share. They run the built program, $PROGRAM, in an empty folder.

# Runs the program, saves what it prints in the files out and err, and checks its exit code.
expect_exit() {
  expected_code=$1
  shift
  code=0
  "$PROGRAM" "$@" > out 2> err || code=$?
  if [ "$code" != "$expected_code" ]; then
    echo "$*: expected exit code $expected_code, but got $code: $(cat err)"
    exit 1
  fi
}

# Checks that the program exits with that code, says those words and prints no tree.
expect_refusal() {
  expected_code=$1 words=$2
  shift 2
  expect_exit "$expected_code" "$@"
  if [ -s out ] || ! grep -qF -e "$words" err; then
    echo "$*: expected $words and no tree, but got: $(cat err)"
    exit 1
  fi
}

record() { for name in "$@"; do echo '(;B[qd])' > "$name"; done; }
