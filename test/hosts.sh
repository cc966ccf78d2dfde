#!/bin/sh
# Builds the library as firmware would, and runs the C programs against it.
set -e

stet build --lib c --freestanding change.stet -o dist/c
cc -O2 -ffreestanding -c dist/c/change_rt.c -o dist/change_rt.o

# Usage: build SOURCE [FLAGS] [PROGRAM]
build() {
  cc -O2 -Wall -Wextra -Werror $2 -iquote dist/c "hosts/c/$1.c" hosts/c/machine.c \
    dist/change_rt.o dist/c/libchange.a -o "dist/${3:-$1}"
}

build demo
dist/demo > dist/demo.out
diff hosts/c/demo.expected dist/demo.out

build jams
dist/jams

build trading
dist/trading > dist/trading.out || { cat dist/trading.out; exit 1; }
diff hosts/c/trading.expected dist/trading.out  # README.md quotes these figures.

build customers
dist/customers > dist/customers.out || { cat dist/customers.out; exit 1; }
diff hosts/c/customers.expected dist/customers.out  # And these.

build misuse -DNDEBUG  # Firmware ships without its asserts.
dist/misuse

build largest
dist/largest

build times "" timer  # slow/times.sh uses dist/times as a folder.
dist/timer deadline

# Callers start by copying the example in README.md.
awk '/^```/ { is_c = $0 == "```c"; next } is_c' README.md > dist/vend.c
cc -O2 -Wall -Wextra -Werror -iquote dist/c dist/vend.c dist/change_rt.o dist/c/libchange.a -o dist/vend
test "$(dist/vend)" = "0 nickels, 3 dimes, 0 quarters"
