#!/bin/sh
# The ends of the options' ranges all give a design. Like any run, each also checks that its winner
# scores the same alone as in a batch.
set -e

# Takes words that the PDF has to have, and then the options.
expect_design() {
  words=$1
  shift
  "$PROGRAM" edge.pdf --generations 0 "$@" > edge.txt
  grep -q "$words" edge.pdf || { echo "no \"$words\" for $*"; exit 1; }
}

storm='--wind 20 --wind-from -180 --gust 10 --aim-error 20 --carving-error 1'
for wood in '--thickness 2 --density 100' '--thickness 25 --density 1500'; do
  for speed in 0 100; do
    for spin in 0 50; do
      throw="--speed $speed --spin $spin"
      expect_design '(Blank: ' $wood $throw $storm --board 250x150
      for angles in '--tilt -90 --aim 90' '--tilt 90 --aim 0' '--tilt 0 --aim -90'; do
        expect_design 'In simulation it landed [0-9]' $wood $throw $angles
        expect_design 'Its worst test flight' $wood $throw $angles $storm
      done
    done
  done
done
