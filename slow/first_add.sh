#!/bin/sh
# Checks that adding the package with an empty cache takes at most a quarter longer than it does at
# a commit where that was quick. The time is nearly all spent on proofs, so any change to the code
# can raise it. Run it from the top of a git checkout, with nothing else running. It takes minutes.
set -eu

quick_commit=ef12a5b
package=$PWD
work=$(mktemp -d)
trap 'rm -rf "$work"' EXIT

# Adds the package in this folder to a new project, with a new cache.
seconds_to_add() (
  trial=$(mktemp -d "$work/trial.XXXXXX")
  export STET_CACHE="$trial/cache"
  mkdir "$STET_CACHE"
  stet new "$trial/app" tool empty >&2
  cd "$trial/app"
  started=$(date +%s)
  stet add "$1" geometry/convex >&2
  echo $(($(date +%s) - started))
)

git archive --prefix=quick/ -o "$work/quick.tar" "$quick_commit"
tar -x -f "$work/quick.tar" -C "$work"
before=$(seconds_to_add "$work/quick")
now=$(seconds_to_add "$package")

echo "Adding the package takes $now s, and $before s at $quick_commit."
if [ $((4 * now)) -gt $((5 * before)) ]; then
  echo "That's more than a quarter longer." >&2
  exit 1
fi
