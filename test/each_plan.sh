#!/bin/sh
# A program that only makes one kind of plan can be released.
. test/helpers/calls.sh

printf '%s\n' "$calls" | grep catalog.plan | release_each
