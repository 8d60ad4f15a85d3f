#!/bin/sh
# Runs the built program, $PROGRAM, on a file of lines. This starts in an empty folder.
set -eu

printf 't: begin\nt: mark s1 ann 61\nt: commit\n' > lines
"$PROGRAM" db lines > out
printf 't: began after commit 0\nt: marked\nt: committed as commit 1\n' | diff - out
