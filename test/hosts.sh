#!/bin/sh
# Builds the library for C, and runs the C tests and the demo. It runs in the project's folder.
set -e

compile() {
  cc -O2 -Wall -Wextra -iquote dist/c -iquote hosts/c "$@" \
    dist/c/backsolve_rt.c dist/c/libbacksolve.a -pthread -lm
}

stet build --lib c backsolve.stet -o dist/c
for program in tests demo; do
  compile hosts/c/$program.c hosts/c/adapter.c hosts/c/mexico.c -o dist/$program
done

dist/tests

compile -frounding-math test/rounding.c -o dist/rounding
dist/rounding

compile test/zeros.c -o dist/zeros
dist/zeros

# Runs $demo on a target, and checks its exit code and its first line.
expect_demo() {
  code=0
  $demo "$1" >dist/demo.txt 2>&1 || code=$?
  if [ $code != "$2" ] || [ "$(head -n 1 dist/demo.txt)" != "$3" ]; then
    echo "demo $1 exited with $code, and printed:"
    cat dist/demo.txt
    exit 1
  fi
}

demo=dist/demo
expect_demo 1287370 0 "Exact: 12873.70"
expect_demo 10000 1 "Nearest above: 290.24"
expect_demo 12.50 2 "usage: demo [fuel] TOTAL_IN_CENTS"
[ "$($demo fuel 2300000)" = "Exact: 23000.00
  Diesel     850.5 x 23.31286  (was 24.37)" ]

demo=dist/declined_demo
compile hosts/c/demo.c test/declining.c -o $demo
expect_demo 10000 2 "The engine declined the original invoice."

# README.md's example is run as it stands, and then its engine is tested.
sed -n '/^```c$/,/^```$/{/^```/!p;}' README.md >dist/example.c
compile dist/example.c -o dist/example
[ "$(dist/example)" = 125000000 ]

cc -O2 -iquote dist/c -Dmain=example_main -c dist/example.c -o dist/example.o
compile test/readme.c dist/example.o hosts/c/mexico.c -o dist/readme
dist/readme

cc -fsyntax-only -iquote dist/c test/cents.c
for piece in CALLER ENGINE READER; do
  if cc -fsyntax-only -iquote dist/c -D$piece test/cents.c 2>/dev/null; then
    echo "The $piece for prices in cents still compiles."
    exit 1
  fi
done
