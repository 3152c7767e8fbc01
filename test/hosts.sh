#!/bin/sh
set -eu

# Builds the library, and builds and runs its callers in C++. It runs in the package's folder.
out=dist/hosts
stet build --lib c film.stet -o $out
for part in film_rt film_try; do cc -O2 -c $out/$part.c -o $out/$part.o; done

build() {
  c++ -std=c++17 -O2 -Wall -Wextra -Werror -I$out -Ihosts/cpp $1 \
    $out/film_rt.o $out/film_try.o $out/libfilm.a -pthread -o $out/$(basename $1 .cpp)
}

# This is the slowest and goes by processor time, so it runs beside the rest.
build hosts/cpp/speed_test.cpp
$out/speed_test &
speed_test=$!
trap wait EXIT

for test in film_test light_test memory_test; do
  build hosts/cpp/$test.cpp
  $out/$test
done

# Nothing in the demo's scene is black, so a zero byte would be a pixel that was never finished.
build hosts/cpp/demo.cpp
$out/demo $out/demo.ppm
[ "$(tr -d '\000' < $out/demo.ppm | wc -c)" -eq $((15 + 3 * 480 * 270)) ]

# README.md's example, as it's written there.
sed -n '/^```cpp$/,/^```$/p' README.md | grep -v '^```' > $out/example.cpp
build $out/example.cpp
$out/example > $out/example.txt
printf 'tile %d is final, with %d pixels\n' 0 1024 1 1024 2 512 3 512 | diff - $out/example.txt

# It gives up if one pixel only gets NaNs. If it didn't, timeout would exit with 124.
sed '/^film::Color trace/s/{/{ if (int(x) == 5 \&\& int(y) == 5) { return {__builtin_nanf(""), 0, 0}; }/' \
  $out/example.cpp > $out/bad_pixel.cpp
build $out/bad_pixel.cpp
status=0
timeout 60 $out/bad_pixel > $out/bad_pixel.txt 2>&1 || status=$?
[ $status -eq 1 ]
echo 'gave up on tile 0' | diff - $out/bad_pixel.txt

# A 4K frame, and then one so bright that every sample needs witnesses.
build hosts/cpp/large_test.cpp
for weighing in by_tile by_pixel; do
  $out/large_test 3840 2160 4 0.5 $weighing
  $out/large_test 1920 1080 4 500 $weighing
done

wait $speed_test
