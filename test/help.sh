#!/bin/sh
# --help ends the process from inside main, so src/main.tests can't try it.
help=$("$PROGRAM" --help) || exit 1
case $help in
  "usage: watershed [HILLS]"*) ;;
  *) echo "its help was $help" >&2; exit 1 ;;
esac
