#!/bin/sh
set -eu

# Builds the library, and builds and runs its callers in C++. It runs in the package's folder.
out=dist/hosts
stet build --lib c film.stet -o $out
for part in film_rt film_try; do cc -O2 -c $out/$part.c -o $out/$part.o; done

build() {
  c++ -std=c++17 -O2 -Wall -Wextra -Werror -I$out hosts/cpp/$1.cpp \
    $out/film_rt.o $out/film_try.o $out/libfilm.a -pthread -o $out/$1
}

build film_test
$out/film_test

# Nothing in the demo's scene is black, so a zero byte would be a pixel that was never finished.
build demo
$out/demo $out/demo.ppm
[ "$(tr -d '\000' < $out/demo.ppm | wc -c)" -eq $((15 + 3 * 480 * 270)) ]

# A 4K frame, and then one so bright that every sample needs witnesses.
build large_test
$out/large_test 3840 2160 4 0.5
$out/large_test 1920 1080 4 500
