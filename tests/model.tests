// Compares whole renders with a slow model, which keeps every sample and works everything out
// afresh.

import math { tau }
import random

import /film { Film, Rejections, Settings, Tally, Work }
import /src/filters { Filter }
import /src/grid { Area }
import /src/noise { Quality }
import /src/outliers { Outliers }
import /src/samples { Color, Sample }

type Fate = accepted | held | invalid | outside | late | uncorroborated
type Entry { sample: Sample, fate: Fate }

type Model {
  settings: Settings,
  entries: List<Entry> = [],
  closed: Set<Int> = Set(),
  is_time_up: Bool = false,
}

fn channels(color: Color) -> List<F64> { [F64(color.red), F64(color.green), F64(color.blue)] }
fn brightest(sample: Sample) -> F64 { channels(sample.color).max() else panic("there are three") }
fn whole(position: F64) -> Int { position.to_int() else panic("it's in the picture") }

fn Model.tile_at(self, x: Int, y: Int) -> Int {
  size = @settings.tile_size
  y / size * @settings.width.ceil_div(size) + x / size
}

fn Model.tile_of(self, sample: Sample) -> Int { @tile_at(whole(sample.x), whole(sample.y)) }
fn Model.tile_count(self) -> Int { @tile_at(@settings.width - 1, @settings.height - 1) + 1 }

fn Model.pixels(self) -> List<(Int, Int)> {
  width = @settings.width
  List.filled_by(width * @settings.height, at => (at % width, at / width))
}

fn Model.pixels_of(self, tile: Int) -> List<(Int, Int)> {
  @pixels().filter(((x, y)) => @tile_at(x, y) == tile)
}

fn Model.samples(self, fate: Fate) -> List<Sample> {
  @entries.filter(entry => entry.fate == fate).map(entry => entry.sample)
}

fn Model.first_fate(self, sample: Sample) -> Fate {
  if not sample.x.is_finite() or not sample.y.is_finite() { return :invalid }
  if channels(sample.color).any(channel => not channel.is_finite() or channel < 0.0) {
    return :invalid
  }

  if sample.x < 0.0 or sample.x >= F64(@settings.width) { return :outside }
  if sample.y < 0.0 or sample.y >= F64(@settings.height) { return :outside }
  if @closed.has(@tile_of(sample)) { :late } else { :held }
}

fn Model.is_corroborated(self, index: Int) -> Bool {
  rule = @settings.outliers
  sample = @entries[index].sample
  if brightest(sample) <= rule.threshold { return true }

  var witnesses = 0
  for at, other in @entries {
    if at == index or other.fate is :invalid | :outside | :late { continue }
    is_near = (whole(other.sample.x) - whole(sample.x)).abs() <= 1
      and (whole(other.sample.y) - whole(sample.y)).abs() <= 1
    if is_near and brightest(other.sample) >= brightest(sample) / rule.ratio { witnesses += 1 }
  }

  witnesses >= rule.witnesses
}

fn Model.add(edit self, batch: [Sample]) {
  for sample in batch { @entries.push(Entry { sample, fate: @first_fate(sample) }) }
  for index in 0..@entries.size {
    if @entries[index].fate == :held and @is_corroborated(index) {
      @entries[index].fate = :accepted
    }
  }
}

fn Model.accepted_in(self, x: Int, y: Int) -> List<Sample> {
  var own = List<Sample>()
  for Entry { sample, fate } in @entries {
    if fate is :accepted and whole(sample.x) == x and whole(sample.y) == y { own.push(sample) }
  }

  own
}

fn Model.noise(self, own: [Sample]) -> F64 {
  if own.size < 2 { return F64.infinity() }

  count = F64(own.size)
  var variance = 0.0, power = 0.0
  for k in 0..3 {
    values = own.map(sample => channels(sample.color)[k])
    mean = values.sum() / count
    variance += values.sum(value => (value - mean).powi(2)) / (count - 1.0) / 3.0
    power += mean * mean / 3.0
  }

  (variance / count).sqrt() / max(power.sqrt(), @settings.quality.dark_level)
}

fn Model.needs_more(self, x: Int, y: Int) -> Bool {
  quality = @settings.quality
  own = @accepted_in(x, y)
  if own.size >= quality.max_samples { return false }
  if @is_time_up { return own.size < quality.min_samples }

  own.size < quality.min_samples or @noise(own) > quality.noise_target or @held_in(x, y) > 0
}

fn Model.held_in(self, x: Int, y: Int) -> Int {
  @entries.count(entry => {
    entry.fate is :held and whole(entry.sample.x) == x and whole(entry.sample.y) == y
  })
}

// The accepted samples of each of a tile's pixels that needs more.
fn Model.unsettled(self, tile: Int) -> List<List<Sample>> {
  @pixels_of(tile).filter(((x, y)) => @needs_more(x, y)).map(((x, y)) => @accepted_in(x, y))
}

fn Model.area(self, tile: Int) -> Area {
  xs = @pixels_of(tile).map(pixel => pixel.0).sorted()
  ys = @pixels_of(tile).map(pixel => pixel.1).sorted()
  Area { left: xs[0], top: ys[0], right: xs[xs.size - 1] + 1, bottom: ys[ys.size - 1] + 1 }
}

fn Model.review(edit self) {
  for tile in 0..@tile_count() {
    if @unsettled(tile).is_empty() { @closed.add(tile) }
  }

  for index in 0..@entries.size {
    if @entries[index].fate == :held and not @is_around_open_pixel(@entries[index].sample) {
      @entries[index].fate = :uncorroborated
    }
  }
}

// Whether a sample's pixel, or one of the eight around it, is in an open tile.
fn Model.is_around_open_pixel(self, sample: Sample) -> Bool {
  @pixels().any(((x, y)) => {
    (x - whole(sample.x)).abs() <= 1
      and (y - whole(sample.y)).abs() <= 1
      and not @closed.has(@tile_at(x, y))
  })
}

// No point of a tile that's open or holds a sample is within the radius of any of this tile's
// pixel centers.
fn Model.is_finished(self, tile: Int) -> Bool {
  holding = @samples(:held).map(sample => @tile_of(sample))
  open =
    @pixels().filter(((x, y)) => not @closed.has(@tile_at(x, y)) or holding.has(@tile_at(x, y)))
  @pixels_of(tile).all(((x, y)) => open.all(((u, v)) => {
    F64(max((u - x).abs(), (v - y).abs())) - 0.5 >= @settings.filter_radius
  }))
}

fn Model.tally(self) -> Tally {
  Tally {
    received: @entries.size,
    accepted: @samples(:accepted).size,
    held: @samples(:held).size,
    rejected: Rejections {
      invalid: @samples(:invalid).size,
      outside: @samples(:outside).size,
      late: @samples(:late).size,
      uncorroborated: @samples(:uncorroborated).size,
    },
  }
}

fn bell(offset: F64, deviation: F64) -> F64 { (-0.5 * (offset / deviation).powi(2)).exp() }

fn Model.weight(self, position: F64, pixel: Int) -> F64 {
  radius = @settings.filter_radius
  var offset = (F64(pixel) + 0.5 - position).abs()
  if whole(position) == pixel { offset = min(offset, 0.999999 * radius) }
  if offset >= radius { return 0.0 }

  match @settings.filter {
    :box => 1.0
    :tent => radius - offset
    :gaussian => bell(offset, radius / 3.0) - bell(radius, radius / 3.0)
    :blackman_harris => {
      turn = tau * (offset + radius) / (2.0 * radius)
      0.35875 - 0.48829 * turn.cos() + 0.14128 * (2.0 * turn).cos() - 0.01168 * (3.0 * turn).cos()
    }
  }
}

// The weight that a pixel gives to a sample at each step from one edge of an area to the other.
fn Model.share(self, pixel: Int, from: Int, to: Int) -> F64 {
  List
    .filled_by((to - from) * 256, step => @weight(F64(from) + (F64(step) + 0.5) / 256.0, pixel))
    .sum()
}

// The weighted mean of some colors.
type Mix { sums: [F64; 3] = [0.0; 3], total: F64 = 0.0 }

fn Mix.add(edit self, color: [F64], weight: F64) {
  @total += weight
  for k, channel in color { @sums[k] += weight * channel }
}

fn Mix.mean(self) -> List<F64> {
  @sums.map(sum => if @total == 0.0 { 0.0 } else { sum / @total })
}

// The areas whose samples are averaged on their own.
fn Model.groups(self) -> List<Area> {
  if not @settings.weigh_by_pixel { return List.filled_by(@tile_count(), tile => @area(tile)) }
  @pixels().map(((x, y)) => Area { left: x, top: y, right: x + 1, bottom: y + 1 })
}

fn Model.picture(self) -> List<List<F64>> {
  accepted = @samples(:accepted)
  var picture = @pixels().map(_ => Mix {})
  for area in @groups() {
    own = accepted.filter(sample => {
      area.left <= whole(sample.x) < area.right and area.top <= whole(sample.y) < area.bottom
    })

    across = List.filled_by(@settings.width, x => @share(x, area.left, area.right))
    down = List.filled_by(@settings.height, y => @share(y, area.top, area.bottom))
    for at, (x, y) in @pixels() {
      var light = Mix {}
      for sample in own {
        weight = @weight(sample.x, x) * @weight(sample.y, y)
        if weight > 0.0 { light.add(channels(sample.color), weight) }
      }

      if light.total > 0.0 { picture[at].add(light.mean(), across[x] * down[y]) }
    }
  }

  picture.map(mix => mix.mean())
}

fn pick<T: Copy>(edit rng: random.Rng, choices: [T]) -> T { choices[rng.below(choices.size)] }

fn any_settings(edit rng: random.Rng) -> Settings {
  min_samples = 1 + rng.below(3)
  Settings {
    width: 1 + rng.below(7),
    height: 1 + rng.below(5),
    tile_size: 1 + rng.below(3),
    filter: pick(edit rng, Filter.all),
    filter_radius: pick(edit rng, [0.5, 1.0, 1.5, 2.25]),
    quality: Quality {
      min_samples,
      max_samples: min_samples + rng.below(6),
      noise_target: pick(edit rng, [0.1, 0.3, 0.6]),
      dark_level: pick(edit rng, [0.1, 0.5, 2.0]),
    },
    outliers: Outliers {
      threshold: pick(edit rng, [0.0, 2.0, 8.0, F64.infinity()]),
      ratio: pick(edit rng, [1.0, 1.5, 4.0]),
      witnesses: 1 + rng.below(3),
    },
    weigh_by_pixel: each(false, true),
  }
}

// A multiple of 1/512, which the library doesn't round. Half are on a coarse grid.
fn any_fraction(edit rng: random.Rng) -> F64 {
  parts = pick(edit rng, [4, 512])
  F64(rng.below(parts)) / F64(parts)
}

fn any_position(edit rng: random.Rng, side: Int) -> F64 {
  if rng.below(40) == 0 {
    return pick(edit rng, [F64.nan(), F64.infinity(), -0.25, F64(side)])
  }

  F64(rng.below(side)) + any_fraction(edit rng)
}

fn any_channel(edit rng: random.Rng) -> F32 {
  match rng.below(60) {
    0 => pick(edit rng, [F32.nan(), F32.infinity(), -1.0, 0.0, F32.max_value()])
    1..=3 => F32(1 << rng.below(8))
    else => F32(rng.float())
  }
}

fn any_sample(edit rng: random.Rng, settings: Settings) -> Sample {
  Sample {
    x: any_position(edit rng, settings.width),
    y: any_position(edit rng, settings.height),
    color: Color {
      red: any_channel(edit rng),
      green: any_channel(edit rng),
      blue: any_channel(edit rng),
    },
  }
}

// As many samples as a tile can need, which are equally bright and so corroborate each other.
fn closing_batch(edit rng: random.Rng, model: Model, tile: Int) -> List<Sample> {
  count = max(model.settings.quality.max_samples, model.settings.outliers.witnesses + 1)
  model.pixels_of(tile).flat_map(((x, y)) => List.filled_by(count, _ => Sample {
    x: F64(x) + any_fraction(edit rng),
    y: F64(y) + any_fraction(edit rng),
    color: Color { red: 1.0, green: F32(rng.float()), blue: F32(rng.float()) },
  }))
}

fn check_noise(given: F64, wanted: F64) {
  if wanted.is_finite() {
    expect given.is_near(wanted, 1e-9 * wanted)
  } else {
    expect given == wanted
  }
}

fn check_reports(real: Film, model: Model) {
  unsettled = model.pixels().filter(((x, y)) => model.needs_more(x, y))
  for tile in 0..model.tile_count() {
    report = real.report(tile) else panic("the tile exists")
    expect report.area == model.area(tile) and report.pixels.size == model.pixels_of(tile).size
    for at, (x, y) in model.pixels_of(tile) {
      own = model.accepted_in(x, y)
      is_wanted = not model.closed.has(tile)
        and own.size < model.settings.quality.max_samples
        and unsettled.any(((u, v)) => (u - x).abs() <= 1 and (v - y).abs() <= 1)
        and (not model.is_time_up or model.needs_more(x, y))

      pixel = report.pixels[at]
      expect pixel.accepted == own.size and pixel.held == model.held_in(x, y)
      expect pixel.is_wanted == is_wanted
      check_noise(pixel.noise, model.noise(own))
    }
  }
}

fn check_work(work: [Work], model: Model) {
  tiles = List.filled_by(model.tile_count(), tile => tile)
  expect work.map(item => item.tile).sorted() == tiles.filter(tile => not model.closed.has(tile))

  for Work { tile, area, shortfall } in work {
    unsettled = model.unsettled(tile)
    worst = unsettled.map(own => model.noise(own)).max() else panic("the tile needs work")
    expect area == model.area(tile)
    expect shortfall.unsettled_pixels == unsettled.size
    expect shortfall.fewest_samples == unsettled.map(own => own.size).min()
    check_noise(shortfall.worst_noise, worst)
  }

  // The model rounds differently, so the order goes by the noise that was just checked.
  expect work == work.sorted_by(item => (-item.shortfall.worst_noise, item.tile))
}

// Renders a picture to its end, and compares the two after every call. Random samples alone would
// seldom close a large tile, so each also gets a closing batch at some point. Time is up after the
// batch that's numbered `deadline`, and that's said again after each later one.
fn check_render(edit rng: random.Rng, settings: Settings, batches: Int, deadline: Int? = none) {
  var real = Film.new(settings), model = Model { settings }, finished = Set<Int>()
  tiles = List.filled_by(model.tile_count(), tile => tile)
  for round in 0..=batches {
    is_last = round == batches
    size = rng.below(2 * settings.width * settings.height + 1)
    var batch = List.filled_by(size, _ => any_sample(edit rng, settings))
    for tile in tiles {
      if is_last or rng.below(2 * batches) == 0 {
        batch.append(closing_batch(edit rng, model, tile))
      }
    }

    rejected_before = model.tally().rejected.total()
    model.add(batch)
    expect real.add(batch) == model.tally().rejected.total() - rejected_before
    expect real.tally() == model.tally()
    check_reports(real, model)

    if deadline is some(first) and round >= first {
      shown = real.preview()
      model.is_time_up = true
      real.declare_time_up()
      expect real.tally() == model.tally() and real.preview() == shown
      check_reports(real, model)
    }

    if is_last or rng.below(3) > 0 {
      model.review()
      review = real.review()
      check_work(review.work, model)
      expect review.finished
        == tiles.filter(tile => not finished.has(tile) and model.is_finished(tile))
      expect real.tally() == model.tally()
      check_reports(real, model)
      for tile in review.finished { finished.add(tile) }
    }

    preview = real.preview()
    for at, wanted in model.picture() {
      for k, channel in channels(preview[at]) {
        expect channel.is_near(wanted[k], 1e-6 * wanted[k])
      }
    }

    for tile in tiles {
      shown = model.pixels_of(tile).map(((x, y)) => preview[y * settings.width + x])
      if real.final_tile(tile) is some(given) {
        expect finished.has(tile) and given.area == model.area(tile) and given.pixels == shown
      } else {
        expect not finished.has(tile)
      }
    }
  }

  expect finished.size == tiles.size
}

test "a film agrees with the model after each batch and review" (seed: u32) {
  set_time_limit(120s)
  var rng = random.new(seed)
  settings = any_settings(edit rng)
  check_render(edit rng, settings, 8)
}

test "a film that runs out of time agrees with the model" (seed: u32) {
  set_time_limit(120s)
  var rng = random.new(seed)
  settings = any_settings(edit rng)
  deadline = rng.below(5)
  check_render(edit rng, settings, 6, deadline)
}

// The model's time goes with the square of the pixels, so a long picture has to be thin.
test "a film with large tiles or a wide filter agrees with the model" (seed: u32) {
  set_time_limit(120s)
  var rng = random.new(seed)
  (width, height) = pick(edit rng, [(37, 2), (2, 37), (66, 1), (9, 8)])
  settings = Settings {
    ..any_settings(edit rng),
    width,
    height,
    tile_size: pick(edit rng, [4, 5, 7, 16, 32]),
    filter_radius: pick(edit rng, [0.5, 0.51, 1.5, 1.51, 2.5, 4.5, 4.6, 7.3, 16.0]),
  }

  check_render(edit rng, settings, 4)
}
