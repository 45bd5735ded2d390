# Helpers for the scripts that use the package as a user does, from a project of their own.
#
# A subfolder of this project wouldn't do, since Stet checks an added package by other rules. That's
# also why the programs beside this file end in .in, which keeps them out of the package's checks.

set -eu

package=$PWD
work=$(mktemp -d)
trap 'rm -rf "$work"' EXIT

# Runs a command, and only shows what it printed if it fails.
quietly() {
  "$@" > "$work/log" 2>&1 && return
  cat "$work/log"
  echo "in $(basename "$PWD"), this failed: $*"
  exit 1
}

# new_project NAME KIND: makes a project, goes into it, and adds the package as README.md says.
new_project() {
  cd "$work"
  quietly stet new "$1" "$2" empty
  cd "$1"
  quietly stet add "$package" local/circle_map
}

# new_program NAME: makes a project whose main file is read from standard input.
new_program() {
  cat > "$work/main.stet"
  new_project "$1" tool
  mv "$work/main.stet" src/main.stet
}

# store_values KIND: writes src/value.stet, which has a type `Value` and functions to make and show
# one.
store_values() {
  cat "$package/test/user/values/$1.stet.in" > src/value.stet
}

# expect_output EXPECTED COMMAND...
expect_output() {
  expected=$1
  shift
  actual=$("$@")
  [ "$actual" = "$expected" ] && return
  printf 'in %s, %s printed\n%s\ninstead of\n%s\n' "$(basename "$PWD")" "$*" "$actual" "$expected"
  exit 1
}

# Releases the program, and expects it to print these lines.
expect_release() {
  quietly stet release
  expect_output "$(printf '%s\n' "$@")" out/main
}

# Lists each KIND that store_values takes.
value_kinds() {
  for file in "$package"/test/user/values/*.stet.in; do basename "$file" .stet.in; done
}
