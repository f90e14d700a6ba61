#!/bin/sh
set -e
# Sets variables on real shells' built-ins. It's apart from hosts.sh to keep each under a minute.

sh test/hosts.sh test_variables.py
