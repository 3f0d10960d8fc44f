#!/bin/sh
# Each of the package's loops has to be seen to end without the help of a claim. Otherwise a program
# that adds the package is warned, and can't say `must terminate`.
set -e
report=$(stet check -v pausedraw.stet 2>&1)
! echo "$report" | grep may-not-terminate
