#!/bin/sh
set -e
# Builds the package for Python, and runs the file of tests in this folder that's named by $1. Start
# it from the project's top. Each file has its own script in test/, to keep each under a minute.

build=$(mktemp -d)
trap 'rm -r "$build"' EXIT

stet build --lib python argquote.stet -o "$build/python"
python3 -m zipfile -e "$build"/python/*.whl "$build/site-packages"
PYTHONPATH="$build/site-packages" python3 -B -m unittest discover -s hosts/python -p "${1:?}"
