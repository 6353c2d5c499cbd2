#!/bin/sh
# Listens to the real synthesizer. A test's own lines can't reach the browser's audio, and can only
# open its project's page, so this lends the game's modules to the small page in sound_check/.
set -eu
cd "$(dirname "$0")"
scratch=$(mktemp -d)
trap 'rm -rf "$scratch"' EXIT
mkdir -p "$scratch/site/src"
cp ../src/*.stet "$scratch/site/src"
cp -R sound_check/. "$scratch"
cd "$scratch"
stet test site/src/app.tests
