#!/bin/sh
set -eu

# Builds the library, and builds and runs its callers in C++. It runs in the package's folder.
out=dist/hosts
stet build --lib c film.stet -o $out
for part in film_rt film_try; do cc -O2 -c $out/$part.c -o $out/$part.o; done

build() {
  c++ -std=c++17 -O2 -Wall -Wextra -Werror -I$out -Ihosts/cpp $1 \
    $out/film_rt.o $out/film_try.o $out/libfilm.a -pthread -o $out/$(basename $1 .cpp)
}

# This is the slowest and goes by processor time, so it runs beside the rest.
build hosts/cpp/speed_test.cpp
$out/speed_test &
speed_test=$!
trap wait EXIT

(build hosts/cpp/light_test.cpp; $out/light_test) &
light_test=$!

for test in film_test memory_test settings_test; do
  build hosts/cpp/$test.cpp
  $out/$test
done

# Nothing in the demo's scene is black, so a zero byte would be a pixel that was never finished.
build hosts/cpp/demo.cpp
$out/demo $out/demo.ppm
[ "$(tr -d '\000' < $out/demo.ppm | wc -c)" -eq $((15 + 3 * 480 * 270)) ]

# README.md's example, as it's written there.
sed -n '/^```cpp$/,/^```$/p' README.md | grep -v '^```' > $out/example.cpp
build $out/example.cpp
$out/example > $out/example.txt
printf 'tile %d is final, with %d pixels\n' 0 1024 1 1024 2 512 3 512 | diff - $out/example.txt

# Runs the example or the demo with some C++ before each path, which may return the color for
# the position x, y. If one never stopped, timeout would exit with 124.
run_with() {
  line=$(printf %s "$2" | tr -d '\n')
  case $1 in
    example) sed "/^film::Color trace/s/{/{ $line /" $out/example.cpp ;;
    demo) sed "/Vec light = /s/= \(.*\)/= [\&]() -> scene::Vec { $line return \1 }();/" hosts/cpp/demo.cpp ;;
  esac > $out/changed_$1.cpp
  build $out/changed_$1.cpp
  status=0
  timeout 60 $out/changed_$1 $out/changed.ppm > $out/$1.txt 2> $out/$1.errors || status=$?
}

check_giving_up() {
  # It gives up if one pixel only gets NaNs.
  run_with $1 'if (int(x) == 37 and int(y) == 5) { return {__builtin_nanf(""), 0, 0}; }'
  [ $status -eq 1 ]
  echo 'gave up on pixel (37, 5)' | diff - $out/$1.errors

  # It doesn't if work creeps along a row, for some 7 times the passes that one pixel can need. Each
  # pixel there finds a firefly halfway to max_samples, and only then is the next one wanted.
  run_with $1 "static int paths[16];
    if (x < 16 and int(y) == 5 and ++paths[int(x)] == (x < 1 ? 1 : $2 >> 1)) {
      if (x >= 15) { std::fputs(\"reached the end\", stderr); }
      return {100, 0, 0};
    }"
  [ $status -eq 0 ]
  [ "$(cat $out/$1.errors)" = 'reached the end' ]
}

check_giving_up example 1024 &
example_checks=$!
check_giving_up demo 256
wait $example_checks

# A 4K frame, and then one so bright that every sample needs witnesses.
build hosts/cpp/large_test.cpp
for weighing in by_tile by_pixel; do
  $out/large_test 3840 2160 4 0.5 $weighing
  $out/large_test 1920 1080 4 500 $weighing
done

wait $light_test
wait $speed_test
