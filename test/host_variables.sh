#!/bin/sh
set -e
# Sets variables on real shells' built-ins.

sh hosts/python/run_tests.sh test_variables.py
