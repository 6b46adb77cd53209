#!/bin/sh
# Checks that a new program can add the last commit by README.md's command.
#
# `stet add` proves the package again without demo/ or the proofs saved in proofs/, so it can fail
# where `stet prove` passes. An empty cache keeps this machine's earlier proofs from helping.
set -eu

dir=$(mktemp -d)
trap 'rm -rf "$dir"' EXIT

git clone -q . "$dir/package"
export STET_CACHE="$dir/cache"
stet new "$dir/app" tool
cd "$dir/app"

status=0
stet add "$dir/package" numerics/lostdigits > "$dir/printed" 2>&1 || status=$?
cat "$dir/printed"
test "$status" -eq 0
test "$(tail -n 1 "$dir/printed")" = 'add: passed.'
if grep -i -E 'is false|not proved' "$dir/printed"; then exit 1; fi
