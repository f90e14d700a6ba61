#!/bin/sh
set -e
# Runs joined and split scripts in real shells.

sh hosts/python/run_tests.sh test_scripts.py
