#!/bin/sh
set -e
# Builds the package for Python, and compares it with real shells and Python's own quoting.

stet build --lib python argquote.stet -o dist/python
python3 -m zipfile -e dist/python/*.whl dist/site-packages
PYTHONPATH=dist/site-packages python3 -B -m unittest discover -s hosts/python
