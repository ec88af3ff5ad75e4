#!/bin/sh
# Runs the old Python module's own tests.
set -e
cd "$(dirname "$0")/../legacy"
python3 -B -m unittest test_express_plan
