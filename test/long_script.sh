#!/bin/sh
# Runs the built program on a million packets, with a line in the loss script for every twentieth.
# It takes about a second, and minutes if each message is compared with every line.
set -e

{
  echo 'source studio'
  echo 'receiver ann under studio 10ms'
  echo 'send 1000000 every 10ms from 3s'
  seq 20 20 1000000 | sed 's/.*/drop original & from studio to ann/'
} > scenario

timeout 30 "$PROGRAM" scenario > out
grep -qE '^original +1,000,000 +0 +950,000 +50,000$' out
