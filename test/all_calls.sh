#!/bin/sh
# A program that makes every call can be released.
. test/helpers/calls.sh

write_main "$calls"
expect_release '["a"]
stated(1)
1
1
0
0
false
true'
