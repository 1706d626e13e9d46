#!/bin/sh
# Plays the built program, $PROGRAM, in an empty folder.
set -eu

"$PROGRAM" trades | grep -q 'becomes pie shop'
