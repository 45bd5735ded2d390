#!/bin/sh
# Proves a user's claims about each call, and releases their program, in a new project for each KIND
# of value that it's given, or else for all of them. That takes about ten minutes.
#
# A user's project proves the package's claims again for its own values, without proofs/found/. So
# this fails if one of them is only proved by the longer search of `--thorough`.
# See "Release rules" in AGENTS.md.
. test/user/project.sh

for kind in ${*:-$(value_kinds)}; do
  echo "with values of the kind $kind"
  new_program "promises_$kind" < "$package/test/user/promises.stet.in"
  store_values "$kind"
  quietly stet prove
  quietly stet release
done
