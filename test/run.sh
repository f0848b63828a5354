#!/bin/sh
# Checks that the built program, $PROGRAM, explains itself, and starts on an empty spool.
set -eu

"$PROGRAM" --help | grep -q usage
TICKETS_URL=$URL TICKETS_TOKEN=placeholder SMTP=log "$PROGRAM" spool --from help@desk.example --drain
test -d spool/new
