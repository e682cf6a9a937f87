#!/bin/sh
# Checks the demo and the benchmarks, and runs the demo's tests.
exec programs/stet.sh test --thorough
