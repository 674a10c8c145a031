#!/bin/sh
set -e
# Builds the library and its C callers, and runs them. It starts in the project's folder.

stet build --lib c burst.stet -o dist/c

compile() {
  cc -O2 -Wall -Wextra -iquote dist/c "hosts/c/$1.c" hosts/c/daemon.c dist/c/burst_rt.c \
    dist/c/libburst.a -pthread -o "dist/$1"
}

compile demo
dist/demo | diff hosts/c/demo.txt -

compile tests
dist/tests
