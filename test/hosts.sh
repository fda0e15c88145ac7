#!/bin/sh
# Builds the library, and runs the C tests and the C caller against it. It runs in the package's folder.
set -e

stet build --lib c isotopes.stet -o dist/c
for program in tests peaks; do
  cc -O2 -Wall -Wextra -Werror -iquote dist/c hosts/c/$program.c dist/c/libisotopes.a -pthread -lm -o dist/$program
done

dist/tests

# Chloroform has the pattern that textbooks give for three chlorines.
heights=$(dist/peaks CHCl3 1 2000 0.02 | awk '/%/ { printf "%.0f:%.0f ", $1, $3 }')
test "$heights" = "118:100 120:96 122:31 124:3 "

status=0
message=$(dist/peaks 'C6H5(CH2Xe)2' 1 2000 0.02 2>&1) || status=$?
test $status = 1
test "$message" = "C6H5(CH2Xe)2
        ^~
character 9: this element isn't in the table"
