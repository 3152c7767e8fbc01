// A toy path tracer for the demo: three balls on a checkered floor, under a sky and a sun.
//
// A matte surface aims a ray at the sun, but can only find the sun's image in the mirror ball by
// luck. Those rare paths are the fireflies.
#pragma once

#include <cmath>
#include <random>

namespace scene {

struct Vec {
  double x, y, z;
  Vec operator+(Vec b) const { return {x + b.x, y + b.y, z + b.z}; }
  Vec operator-(Vec b) const { return {x - b.x, y - b.y, z - b.z}; }
  Vec operator*(Vec b) const { return {x * b.x, y * b.y, z * b.z}; }
  Vec operator*(double s) const { return {x * s, y * s, z * s}; }
  double dot(Vec b) const { return x * b.x + y * b.y + z * b.z; }
  Vec unit() const { return *this * (1 / std::sqrt(dot(*this))); }
};

struct Random {
  std::mt19937 bits;
  double fraction() { return bits() / 4294967296.0; }
  Vec direction() {
    double y = 2 * fraction() - 1, angle = 2 * M_PI * fraction(), radius = std::sqrt(1 - y * y);
    return {radius * std::cos(angle), y, radius * std::sin(angle)};
  }
};

enum class Surface { matte, mirror, checkered };

struct Ball {
  Vec center;
  double radius;
  Vec color;
  Surface surface;
};

inline const Ball balls[] = {
    {{0, -1000, 0}, 1000, {0.6, 0.58, 0.52}, Surface::checkered},
    {{-1.9, 0.7, 6.2}, 0.7, {0.8, 0.15, 0.1}, Surface::matte},
    {{0, 1, 7}, 1, {0.9, 0.85, 0.75}, Surface::mirror},
    {{1.6, 0.5, 5.6}, 0.5, {0.1, 0.4, 0.75}, Surface::matte},
};
inline const Vec sun = Vec{-0.7, 0.7, -0.35}.unit();
inline const Vec sunlight = {1.1, 0.95, 0.75};
inline const double sun_radius = 0.04;

// Returns the nearest ball that a ray hits, if any, and moves the ray's origin there.
inline const Ball *advance(Vec &origin, Vec direction) {
  const Ball *nearest = nullptr;
  double distance = INFINITY;
  for (const Ball &ball : balls) {
    Vec offset = ball.center - origin;
    double along = offset.dot(direction);
    double gap = along * along - offset.dot(offset) + ball.radius * ball.radius;
    if (gap < 0) continue;
    double entry = along - std::sqrt(gap);
    if (entry > 1e-6 && entry < distance) nearest = &ball, distance = entry;
  }
  if (nearest) origin = origin + direction * distance;
  return nearest;
}

// Follows one path through a point of the view, whose center is at (0, 0) and whose height is 1.
inline Vec trace(double right, double down, Random &random) {
  Vec origin{0, 1.7, 0}, direction = Vec{right, -down - 0.22, 1.7}.unit();
  Vec light{0, 0, 0}, tint{1, 1, 1};
  bool can_see_sun = true;
  for (int bounce = 0; bounce < 5; bounce++) {
    const Ball *ball = advance(origin, direction);
    if (!ball) {
      double height = std::sqrt(std::fmax(direction.y, 0));
      Vec sky = Vec{0.6, 0.65, 0.7} * (1 - height) + Vec{0.08, 0.2, 0.5} * height;
      bool is_sun = can_see_sun && direction.dot(sun) > std::cos(sun_radius);
      return light + tint * (is_sun ? sunlight * (1 / (sun_radius * sun_radius)) : sky);
    }

    Vec normal = (origin - ball->center).unit();
    bool is_dark = ball->surface == Surface::checkered &&
                   (std::lround(origin.x) + std::lround(origin.z)) % 2 != 0;
    tint = tint * ball->color * (is_dark ? 0.4 : 1);
    can_see_sun = ball->surface == Surface::mirror;
    if (ball->surface == Surface::mirror) {
      direction = direction - normal * (2 * direction.dot(normal));
    } else {
      Vec start = origin, to_sun = (sun + random.direction() * sun_radius).unit();
      double facing = std::fmax(to_sun.dot(normal), 0);
      if (!advance(start, to_sun)) light = light + tint * sunlight * facing;
      direction = (normal + random.direction()).unit();
    }
  }
  return light;
}

}  // namespace scene
