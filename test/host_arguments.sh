#!/bin/sh
set -e
# Compares joined and split arguments with real shells and Python's own quoting.

sh hosts/python/run_tests.sh test_arguments.py
