#pragma once

#include <random>

// A random number between 0 and 1. It's never either of those, so a test may divide by it.
inline double fraction(std::mt19937 &random) { return (random() + 0.5) / 4294967296.0; }
