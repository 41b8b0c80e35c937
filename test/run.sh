#!/bin/sh
# Tries the built program, $PROGRAM, in an empty folder.
set -eu

printf 'caf\351 today [= Wed 2027-01-06]\r\n' | "$PROGRAM" strip > stripped
printf 'caf\351 today\r\n' | cmp - stripped
