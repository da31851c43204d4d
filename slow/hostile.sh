#!/bin/sh
# Checks the image that takes longest, and the one with the largest value, which has to be refused.
# Run it in an empty folder, with the built program's path in PROGRAM.
set -e
SECONDS_EACH=600 "$(dirname "$0")/../test/full_images.py" scrambled widest

# Draws more of the images in which values spread.
"$(dirname "$0")/../test/spreading.py" 10

# Draws more of the images that have to be followed exactly.
"$(dirname "$0")/../test/exactness.py" 20
