# Helpers for the scripts beside this file, each of which starts in an empty folder.

# Runs the built program, and saves what it prints in the files out and err.
woodlot() {
  "$PROGRAM" "$@" > out 2> err || { echo "woodlot $*: failed: $(cat err)"; exit 1; }
}

# expect_refusal CODE MESSAGE ARGUMENTS...
expect_refusal() {
  expected_code=$1 message=$2 code=0
  shift 2
  "$PROGRAM" "$@" > out 2> err || code=$?
  if [ "$code" != "$expected_code" ] || [ -s out ] || ! grep -qF -- "$message" err; then
    echo "woodlot $*: expected $expected_code and '$message', but got $code and '$(cat out err)'"
    exit 1
  fi
}
