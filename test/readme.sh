#!/bin/sh
# Each of README.md's examples can be released in a new project, and prints what it says.
. test/helpers/portal.sh

example() {
  awk -v wanted="$1" '/^```/ { inside = /stet/ && ++seen == wanted; next } inside' \
    "$package/README.md" >src/main.stet
}

example 1
expect_release "ask state for 20
ask museum for 20"

example 2
expect_release "ask state for 50
ask parish for 10"

example 3
expect_release "round 1: museum gets 2 as unknown
round 1: state waits
round 2: state gets 1 as unknown
round 2: museum gets 1 as unsure"
