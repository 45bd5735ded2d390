#!/bin/sh
# Proves a user's claim that offered room can be booked, for four kinds of value.
exec test/prove_offered_room.sh text int bool record
