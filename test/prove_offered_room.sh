#!/bin/sh
# Proves a user's claim that offered room can be booked, in a new project for each KIND of value
# that it's given. The default is text alone, since each takes a while. slow/ has the others.
. test/user/project.sh

for kind in ${*:-text}; do
  new_program "offered_room_$kind" < "$package/test/user/offered_room.stet.in"
  store_values "$kind"
  quietly stet prove
done
