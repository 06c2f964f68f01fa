#!/bin/sh
# A program that only makes one call can be released. The plans are in each_plan.sh.
. test/helpers/calls.sh

printf '%s\n' "$calls" | grep -v catalog.plan | release_each
