# What the scripts here share. Each runs in an empty folder, with the built program in $PROGRAM.

fail() {
  echo "$*"
  exit 1
}

# Runs a command, saves what it prints in the files out and err, and checks its exit code.
expect_exit() {
  expected_code=$1
  shift
  code=0
  "$@" > out 2> err || code=$?
  [ "$code" = "$expected_code" ] ||
    fail "$*: expected exit code $expected_code, but got $code: $(tail -n 1 out) $(cat err)"
}

# Checks the claims in the file named in, and expects the exit code $1 within $2 seconds.
check_claims() {
  expect_exit "$1" timeout "$2" "$PROGRAM" in
}

expect_text() {
  grep -qF -- "$2" "$1" || fail "expected '$2' in $1, but got: $(cat "$1")"
}

# Expects the last line of the output to be $1, such as '3 claims, 1 finding'.
expect_summary() {
  [ "$(tail -n 1 out)" = "$1" ] || fail "expected '$1', but got '$(tail -n 1 out)'"
}

# Prints the findings in the output, without their places.
findings() {
  sed '$d' out | cut -d ' ' -f 2-
}

# Checks the claims in the file named in, and expects as many findings of each kind as $1 says, such
# as '2 broader 1 missing'. The kinds are in alphabetical order, and '' means that there are none.
expect_kinds() {
  if [ -z "$1" ]; then check_claims 0 10; else check_claims 1 10; fi
  kinds=$(findings | cut -d ' ' -f 3 | sort | uniq -c | tr -d ':\n' | tr -s ' ')
  [ "${kinds# }" = "$1" ] || fail "$(tail -n 1 in): expected '$1', but got '${kinds# }'"
}

# Prints the claims from $1 to $2, which each depend on any preceding one and say $3. That's
# expanded for each claim with its number in n, so it can have $n or $((1000 - n)).
dependent_claims() {
  for n in $(seq "$1" "$2"); do
    eval "echo \"$n. The tool of any preceding claim, $3.\""
  done
}
