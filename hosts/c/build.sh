#!/bin/sh
set -e
# Builds the library, and links it with two files from this folder: a program and a daemon. So
# `sh hosts/c/build.sh demo daemon` writes dist/demo/demo. Start it in the project's folder.

out="dist/$1"
stet build --lib c burst.stet -o "$out"
cc -O2 -Wall -Wextra -iquote "$out" "hosts/c/$1.c" "hosts/c/$2.c" "$out/burst_rt.c" \
  "$out/libburst.a" -pthread -o "$out/$1"
