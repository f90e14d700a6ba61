#!/bin/sh
set -e
# Runs joined and split scripts in real shells. It's apart from hosts.sh to keep each under a minute.

sh test/hosts.sh test_scripts.py
