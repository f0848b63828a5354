#!/bin/sh
# Checks that the built program, $PROGRAM, explains itself, and starts on an empty spool.
set -eu

"$PROGRAM" --help | grep -q usage
TICKETS_URL=$URL TICKETS_TOKEN=placeholder "$PROGRAM" spool --drain
test -d spool/new
