#!/bin/sh
# Runs the loads at their full length, which takes a few minutes. Start it in the project's folder.
exec sh test/loads.sh full
