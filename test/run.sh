#!/bin/sh
# Runs the built program, $PROGRAM, in an empty folder.
set -eu

"$PROGRAM" init book
[ "$("$PROGRAM" status book)" = mandate,next,pending ]
