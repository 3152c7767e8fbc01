#!/bin/sh
set -eu

# Builds the library, and builds and runs its callers in C++. It runs in the package's folder.
out=dist/hosts
stet build --lib c film.stet -o $out
for part in film_rt film_try; do cc -O2 -c $out/$part.c -o $out/$part.o; done

# Builds a source file into a program of the same name. Any other arguments go to the compiler.
build() {
  c++ -std=c++17 -O2 -Wall -Wextra -Werror -I$out -Ihosts/cpp "$@" \
    $out/film_rt.o $out/film_try.o $out/libfilm.a -pthread -o $out/$(basename $1 .cpp)
}

# This is the slowest and goes by processor time, so it runs beside the rest.
build hosts/cpp/speed_test.cpp
$out/speed_test &
speed_test=$!
trap wait EXIT

(build hosts/cpp/light_test.cpp; $out/light_test) &
light_test=$!

for test in film_test memory_test settings_test; do
  build hosts/cpp/$test.cpp
  $out/$test
done

# Nothing in the demo's scene is black, so a zero byte would be a pixel that was never finished.
build hosts/cpp/demo.cpp
$out/demo $out/demo.ppm
[ "$(tr -d '\000' < $out/demo.ppm | wc -c)" -eq $((15 + 3 * 480 * 270)) ]

# Prints README.md's one block of code in a language.
readme_block() { sed -n '/^```'$1'$/,/^```$/p' README.md | grep -v '^```'; }

# README.md's example prints what's shown there.
readme_block cpp > $out/example.cpp
build $out/example.cpp
$out/example > $out/example.txt
readme_block text | diff - $out/example.txt

# Checks when a renderer gives up on a pixel. It takes the renderer's source, and the max_samples
# that's set there.
check_giving_up() {
  source=$1 max_samples=$2
  rigged=$out/rigged_$(basename $source .cpp)

  # Each sample goes through RIG as it joins a batch.
  sed 's/batch\.push_back(.*);/& RIG(batch.back());/' $source > $rigged.cpp

  run_rigged nan_pixel
  [ $status -eq 1 ]
  echo 'gave up on pixel (37, 5)' | diff - $rigged.errors

  run_rigged creeping_work
  [ $status -eq 0 ]
  [ "$(cat $rigged.errors)" = 'reached the end' ]
}

# Runs that renderer with a function from rigs.hpp as its RIG, and sets `status` to its exit code.
# If it never stopped, that would be timeout's 124.
run_rigged() {
  build $rigged.cpp -include rigs.hpp -DRIG=rigs::$1 -DMAX_SAMPLES=$max_samples
  status=0
  timeout 60 $rigged $rigged.ppm > $rigged.txt 2> $rigged.errors || status=$?
}

check_giving_up $out/example.cpp 1024 &
example_checks=$!
check_giving_up hosts/cpp/demo.cpp 256
wait $example_checks

# A 4K frame, and then one so bright that every sample needs witnesses.
build hosts/cpp/large_test.cpp
for weighing in by_tile by_pixel; do
  $out/large_test 3840 2160 4 0.5 $weighing
  $out/large_test 1920 1080 4 500 $weighing
done

wait $light_test
wait $speed_test
