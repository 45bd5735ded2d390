#!/bin/sh
# Releases a program that makes every call, with each kind of value.
. test/user/project.sh

new_program every_call < "$package/test/user/every_call.stet.in"
for kind in $(value_kinds); do
  echo "with values of the kind $kind"
  store_values "$kind"
  quietly stet build
  ordinary=$(tmp/main)
  expect_release "$ordinary"

  # A proof that the package left to its user would be made again for each type, and could fail for
  # one that isn't tried here. So a program that asks for no proof mustn't be given any.
  quietly stet prove -v
  if grep deps/ "$work/log"; then
    echo "the package left those proofs to its user"
    exit 1
  fi
done
