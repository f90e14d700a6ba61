#!/bin/sh
set -e
# Builds the package for Python, and compares it with real shells and Python's own quoting.

tests=${1:-test_references.py}
build=$(mktemp -d)
trap 'rm -r "$build"' EXIT

stet build --lib python argquote.stet -o "$build/python"
python3 -m zipfile -e "$build"/python/*.whl "$build/site-packages"
PYTHONPATH="$build/site-packages" python3 -B -m unittest discover -s hosts/python -p "$tests"
