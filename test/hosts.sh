#!/bin/sh
set -e
# Builds the library's C callers, and runs them. It starts in the project's folder.

sh hosts/c/build.sh demo daemon
dist/demo/demo | diff hosts/c/demo.txt -

sh hosts/c/build.sh tests daemon
dist/tests/tests
