#!/bin/sh
# Builds the library, and runs the C tests and the C caller against it. It runs in the package's folder.
set -e

stet build --lib c isotopes.stet -o dist/c
for program in tests peaks; do
  cc -O2 -Wall -Wextra -Werror -iquote dist/c hosts/c/$program.c dist/c/libisotopes.a -pthread -lm -o dist/$program
done

dist/tests

# Callers copy README.md's example, so it has to work, and to survive running out of memory.
run_example() {
  sed -n '/^```c$/,/^```$/p' README.md | sed -e '/^```/d' -e "$1" > dist/example.c
  cc -O2 -Wall -Wextra -Werror -iquote dist/c dist/example.c dist/c/libisotopes.a -pthread -o dist/example
  dist/example 2>&1 || echo "status $?"
}

test "$(run_example '' | tr '\n' ,)" = "20 0.5,21 1,22 0.5,"
test "$(run_example 's/[.]limit = [^}]*/.limit = 1000/' | tr '\n' ,)" = "this needs too much memory,status 1,"

# README.md's first command prints just what's shown there.
test "$(dist/peaks CHCl3 1 2000 0.02)" = "$(sed -n '/^  *m.z  probability/,/discarded/p' README.md)"

# Chloroform has the pattern that textbooks give for three chlorines.
heights=$(dist/peaks CHCl3 1 2000 0.02 | awk '/%/ { printf "%.0f:%.0f ", $1, $3 }')
test "$heights" = "118:100 120:96 122:31 124:3 "

status=0
message=$(dist/peaks 'C6H5(CH2Xe)2' 1 2000 0.02 2>&1) || status=$?
test $status = 1
test "$message" = "C6H5(CH2Xe)2
        ^~
character 9: this element isn't in the table"

# An ion goes in place of the charge.
first_peak() { dist/peaks "$@" 5000 0.001 | awk '/%/ && !seen++ { print $1 }'; }
test "$(dist/peaks C8H10N4O2 '[M+H]+' 5000 0.001)" = "$(dist/peaks C8H11N4O2 1 5000 0.001)"
test "$(first_peak C8H10N4O2 '[M+K]+')" = 233.04353
test "$(first_peak C8H10N4O2 '[2M+Na]+')" = 411.14997
test "$(first_peak '[13C]6H12O6' '[M-H]-')" = 185.07624

refusal() { dist/peaks "$@" 5000 0.001 2>&1 || echo "status $?"; }
test "$(refusal CCl4 '[M-2Cl-3Cl]+')" = "[M-2Cl-3Cl]+
      ^~~~
character 7 of the ion: there aren't enough of these atoms to lose
status 1"
test "$(refusal CH4 '[M+H]')" = "[M+H]
     ^
character 6 of the ion: this stops short
status 1"
test "$(refusal CH4 M+H)" = "M+H
^
character 1 of the ion: this character can't go here
status 1"
test "$(refusal CH4 1.5)" = "usage: peaks FORMULA CHARGE|ION RESOLUTION CUTOFF
status 2"

# A bad setting gets one line, and a character of several bytes gets one mark. Both go to standard error.
complaint() { dist/peaks "$@" 2>&1 > /dev/null || echo "status $?"; }
test "$(complaint CH4 1 0.5 0.01)" = "the resolution isn't from 1 to 1e12
status 1"
test "$(complaint CH4 1 5000 2)" = "the cutoff isn't from 0 to 1
status 1"
test "$(complaint H 2000 5000 0.01)" = "the charge takes away all of the ion's mass
status 1"
test "$(complaint H₂O 0 5000 0.01)" = "H₂O
 ^
character 2: this character can't go here
status 1"

# Pasted text prints the same as it does without its spaces, and its errors still line up.
caffeine=$(dist/peaks C8H10N4O2 '[M+H]+' 5000 0.001)
test "$(dist/peaks 'C8 H10 N4 O2' '[M + H]+' 5000 0.001)" = "$caffeine"
test "$(first_peak "$(printf '\t C6H12O6 \r\n ')" "$(printf '[M + H - H2O]+\n ')")" = 163.06010
test "$(refusal "$(printf '\r\n\tC8 Xe2')" 1)" = "   C8 Xe2
      ^~
character 7: this element isn't in the table
status 1"
test "$(refusal 'Na2SO4 10H2O' 1)" = "Na2SO4 10H2O
      ^
character 7: this character can't go here
status 1"
test "$(refusal 'NaCl 2 H2O' 0)" = "NaCl 2 H2O
    ^
character 5: this character can't go here
status 1"
test "$(refusal CH4 '  ' | tail -n 2)" = "character 1 of the ion: this stops short
status 1"

# Each of these gaps is about as long as an argument can be.
gap=$(printf '%130000s' '')
test "$(dist/peaks "C${gap}8 H 10 N 4 O 2" "[M+H]+$gap" 5000 0.001)" = "$caffeine"
test "$(refusal "K${gap}2H2O" 1 | tail -n 2)" = "character 2: this character can't go here
status 1"
test "$(refusal "C8${gap}Xe" 1 | tail -n 2)" = "character 130003: this element isn't in the table
status 1"

# So are these texts, where only the very last count can show that they're written both ways.
counts=$(awk 'BEGIN { while (i++ < 32000) printf "P 2 " }')
test "$(dist/peaks "${counts}H 2" 1 5000 0.001)" = "$(dist/peaks P64000H2 1 5000 0.001)"
test "$(refusal "${counts}H2" 1 | tail -n 2)" = "character 2: this character can't go here
status 1"

# A metal cluster is within the small caller's limits on work and memory.
dist/peaks Sn64 1 7e5 0.01 > dist/tin.txt
test "$(grep -c % dist/tin.txt)" = 105
test "$(awk '/100.000%/ { print $1 }' dist/tin.txt)" = 7596.75321

# README.md warns of these.
test "$(first_peak CH4 '[M+37Cl]-')" = "$(first_peak CH4Cl37 -1)"
test "$(first_peak CH4 '[M+[37Cl]]-')" = 52.99775
test "$(dist/peaks C25H38NO13Cl2 0 351 0.01 | awk '/%/ { printf "%.0f ", $3 }')" = "100 85 "

# This is well within the work limit, but would take over 3 GB.
status=0
message=$(dist/peaks C100H100N30O20 0 1e12 0 2>&1 > /dev/null) || status=$?
test $status = 1
test "$message" = "this needs too much memory: raise the cutoff, or lower the resolution"

# Titin, the largest protein. These figures are from a separate convolution by whole daltons.
titin=C169719H270466N45688O52238S911
dist/peaks $titin 1 1e7 1e-4 > dist/titin.txt
test "$(grep -c % dist/titin.txt)" = 437
test "$(awk '/100.000%/ { print $1, $2 }' dist/titin.txt)" = "3815988.91858 7.8301e-03"

# An ion of 20,001 terms, which is about as long as an argument can be.
terms=$(awk 'BEGIN { while (i++ < 10000) printf "-[2H]O+O[2H]" }')
test "$(dist/peaks CH4 "[M$terms+H]+" 5000 0.001)" = "$(dist/peaks CH5 1 5000 0.001)"

# Where whole daltons can't be separated, a wide envelope is one peak.
test "$(dist/peaks $titin 1 1e6 1e-4 | grep -c %)" = 1
test "$(dist/peaks Sn1000 1 1e5 1e-4 | grep -c %)" = 1

# A protein whose isotopes aren't resolved is one peak, at its average mass, whatever the cutoff.
expect_one_peak_at() {
  mz=$1
  shift
  dist/peaks "$@" | awk -v mz="$mz" '
    /%/ { peaks++; offset = $1 - mz }
    /discarded/ { discarded = $2 }
    END { exit !(peaks == 1 && offset < 0.001 && offset > -0.001 && discarded < 1e-6) }
  ' || { echo "$* isn't one peak at $mz"; exit 1; }
}

expect_one_peak_at 16951.288 C769H1212N210O218S2 0 8475 0.001
for cutoff in 0.01 0.001 0.000001; do
  expect_one_peak_at 145277.646 C6470H9972N1712O2012S42 0 72500 $cutoff
done
expect_one_peak_at 6983.8255 C6172H9696N1697O1846S77 20 70000 0.001

# So is labeled titin. Its average mass was added up separately.
expect_one_peak_at 4028.2365 '[13C:99%]169719H270466[15N:98%]45688O52238S911' '[M+1000H]1000+' 1e6 1e-4
