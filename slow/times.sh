#!/bin/sh
# Measures the times that README.md quotes, and fails if one is too low. Run it on an idle machine.
set -e

out=dist/times
stet release change.stet --lib c --freestanding -o $out
cc -O2 -Wall -Wextra -Werror -iquote $out hosts/c/times.c $out/change_rt.c $out/libchange.a -o $out/times
$out/times quotes
