# Shell functions that the scripts share. Here and in the scripts, write_NAME saves a program in the
# file NAME.

# Runs a command, saves what it prints in the files out and err, and checks its exit code.
expect_exit() {
  expected_code=$1
  shift
  code=0
  "$@" > out 2> err || code=$?
  if [ "$code" != "$expected_code" ]; then
    echo "$*: expected exit code $expected_code, but got $code: $(cat err)"
    exit 1
  fi
}

expect_text() {
  grep -qF -- "$2" "$1" || { echo "expected '$2' in $1, but got: $(cat "$1")"; exit 1; }
}

# Checks that the warning is all that's on standard error.
expect_warning() {
  echo "whatif: warning: $1, so these rates may not last" | diff - err
}

# Prints the step $2, $1 times.
repeated() {
  yes "$2" | head -n "$1"
}

# Its workers could do 1,000 jobs per million cycles, but its logger can only keep up with 800.
write_logger() {
  capacity=$1
  cat > logger <<END
cores 8
routine handle 4000
routine write_log 1250
queue lines $capacity
thread worker 4
  run handle
  push lines
  done
thread logger
  pop lines
  run write_log
END
}
