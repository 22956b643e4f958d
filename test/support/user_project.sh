# A script sources this to move to an empty project that has added the package, as a user's would.
set -eu

package=$PWD
project=$(mktemp -d)
trap 'rm -rf "$project"' EXIT
cd "$project"

fail() {
  echo "$1" >&2
  exit 1
}

mkdir src
grep '^stet ' "$package/package.stet" > package.stet
stet add "$package" local/everyfloat > log 2>&1 || fail "$(cat log)"
