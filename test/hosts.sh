#!/bin/sh
# Builds the library as firmware would, and runs the C programs against it.
set -e

stet build --lib c --freestanding change.stet -o dist/c
cc -O2 -ffreestanding -c dist/c/change_rt.c -o dist/change_rt.o

build() {
  cc -O2 -Wall -Wextra -Werror -iquote dist/c "hosts/c/$1.c" hosts/c/machine.c \
    dist/change_rt.o dist/c/libchange.a -o "dist/$1"
}

build demo
dist/demo > dist/demo.out
diff hosts/c/demo.expected dist/demo.out

build trading
dist/trading

build limits
dist/limits
