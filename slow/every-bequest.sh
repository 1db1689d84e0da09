#!/bin/sh
# Generates the life of every number that the page accepts, to show that none panics or searches for
# ever. It takes over a minute, so run it by hand, from the project's top.
report=$(stet eval site/src/game.stet --for 20m 'expect generate(each(1..=saved.last_bequest)).objects.size == 65')
echo "$report"

# `stet eval` succeeds even if it runs out of time, so look for the word that it tried them all.
echo "$report" | grep -q '=> ok (all [0-9,]* cases)$'
