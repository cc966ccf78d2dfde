#!/bin/sh
# Checks that a release needs nothing from the C library but memset, and under 2 KB of stack.
set -e

out=dist/bare
shares="-DCALLER_STACK=128 -DINTAKE_CALLER_STACK=256"
stet release change.stet --lib c --freestanding -o $out/native

# A C compiler may add calls of its own to the wrappers, and which ones depends on the level.
# -nostdlib also leaves out the compiler's support library.
for level in -O0 -Os -O2; do
  cc $level -Wall -Wextra -Werror -ffreestanding -fno-stack-protector -nostdlib -static \
    $shares -iquote $out/native hosts/c/bare.c $out/native/change_rt.c \
    -Wl,--entry=reset -Wl,--whole-archive $out/native/libchange.a -o $out/firmware
done

cc -O2 -ffreestanding $shares -DONLY_PAYS -Werror=stack-usage=128 -iquote $out/native \
  -c hosts/c/bare.c -o $out/bare.o
cc -O2 -ffreestanding $shares -Werror=stack-usage=256 -iquote $out/native \
  -c hosts/c/bare.c -o $out/bare.o

# There may be no linker for Arm, so its archive is only read. Names that begin with change_ are
# the library's own.
stet release change.stet --lib c --freestanding --target aarch64-linux-gnu -o $out/arm
cc -fsyntax-only -ffreestanding $shares -iquote $out/arm hosts/c/bare.c  # Its stack bounds.
nm -u $out/arm/libchange.a > $out/arm/undefined
needs=$(awk 'NF == 2 && $2 !~ /^change_/ { print $2 }' $out/arm/undefined | sort -u)
if [ "$needs" != memset ]; then
  echo "The library for Arm needs:" $needs
  exit 1
fi
