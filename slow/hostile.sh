#!/bin/sh
# Checks the two images that take longest. Together they need most of a minute, and 3 GB of memory.
# Run it in an empty folder, with the built program's path in PROGRAM.
set -e
SECONDS_EACH=600 "$(dirname "$0")/../test/full_images.py" scrambled widest
