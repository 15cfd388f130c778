# Every script in test/ starts here. It goes to a scratch folder, which is removed at the end.
set -eu
project=$(cd "$(dirname "$0")/.." && pwd)
examples=$project/examples
work=$(mktemp -d)
trap 'rm -rf "$work"' EXIT
cd "$work"

fail() {
  echo "$1" >&2
  exit 1
}

# build SOURCE NAME: builds one of the project's programs as ./NAME.
build() {
  (cd "$project" && stet build "$1" -o "$work/$2")
}

# within SECONDS COMMAND...: runs a command, which has to succeed in that time.
within() {
  timeout "$@" || fail "$2 failed, or took more than $1 seconds"
}

# expect WHAT EXPECTED ACTUAL
expect() {
  [ "$2" = "$3" ] || fail "expected $1 to be $2, but got $3"
}
