# What the scripts in this folder share. It has no #! line, so it isn't run as a test.

# expect_equal EXPECTED ACTUAL [WHAT]
expect_equal() {
  [ "$1" = "$2" ] || { echo "${3:+$3: }expected '$1', but got '$2'"; exit 1; }
}

# expect_run CODE STDOUT STDERR COMMAND...
expect_run() {
  expected="$1|$2|$3"
  shift 3
  code=0
  "$@" > out 2> err || code=$?
  expect_equal "$expected" "$code|$(cat out)|$(cat err)" "$*"
}
