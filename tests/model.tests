// Compares whole renders with a slow model, which keeps every sample and works everything out
// afresh.

import random

import /film { Film, Rejections, Settings, Tally }
import /src/noise { Quality }
import /src/outliers { Outliers }
import /src/samples { Color, Sample }

type Fate = accepted | held | invalid | outside | late | uncorroborated
type Entry { sample: Sample, fate: Fate }
type Model { settings: Settings, entries: List<Entry> = [], closed: Set<Int> = Set() }

fn channels(color: Color) -> List<F64> { [F64(color.red), F64(color.green), F64(color.blue)] }
fn brightest(sample: Sample) -> F64 { channels(sample.color).max() else panic("there are three") }
fn whole(position: F64) -> Int { position.to_int() else panic("it's in the picture") }

fn Model.tile_at(self, x: Int, y: Int) -> Int {
  size = @settings.tile_size
  y / size * @settings.width.ceil_div(size) + x / size
}

fn Model.tile_of(self, sample: Sample) -> Int { @tile_at(whole(sample.x), whole(sample.y)) }
fn Model.tile_count(self) -> Int { @tile_at(@settings.width - 1, @settings.height - 1) + 1 }

fn Model.pixels(self) -> List<(Int, Int)> {
  width = @settings.width
  List.filled_by(width * @settings.height, at => (at % width, at / width))
}

fn Model.pixels_of(self, tile: Int) -> List<(Int, Int)> {
  @pixels().filter(((x, y)) => @tile_at(x, y) == tile)
}

fn Model.samples(self, fate: Fate) -> List<Sample> {
  @entries.filter(entry => entry.fate == fate).map(entry => entry.sample)
}

fn Model.first_fate(self, sample: Sample) -> Fate {
  if not sample.x.is_finite() or not sample.y.is_finite() { return :invalid }
  if channels(sample.color).any(channel => not channel.is_finite() or channel < 0.0) {
    return :invalid
  }

  if sample.x < 0.0 or sample.x >= F64(@settings.width) { return :outside }
  if sample.y < 0.0 or sample.y >= F64(@settings.height) { return :outside }
  if @closed.has(@tile_of(sample)) { :late } else { :held }
}

fn Model.is_believed(self, index: Int) -> Bool {
  rule = @settings.outliers
  sample = @entries[index].sample
  if brightest(sample) <= rule.threshold { return true }

  var witnesses = 0
  for at, other in @entries {
    if at == index or other.fate is :invalid | :outside | :late { continue }
    is_near = (whole(other.sample.x) - whole(sample.x)).abs() <= 1
      and (whole(other.sample.y) - whole(sample.y)).abs() <= 1
    if is_near and brightest(other.sample) >= brightest(sample) / rule.ratio { witnesses += 1 }
  }

  witnesses >= rule.witnesses
}

fn Model.add(edit self, batch: [Sample]) {
  for sample in batch { @entries.push(Entry { sample, fate: @first_fate(sample) }) }
  for index in 0..@entries.size {
    if @entries[index].fate == :held and @is_believed(index) { @entries[index].fate = :accepted }
  }
}

fn Model.is_settled(self, x: Int, y: Int) -> Bool {
  quality = @settings.quality
  own = @samples(:accepted).filter(sample => whole(sample.x) == x and whole(sample.y) == y)
  if own.size >= quality.max_samples { return true }
  if own.size < quality.min_samples or own.size < 2 { return false }

  count = F64(own.size)
  var variance = 0.0, power = 0.0
  for k in 0..3 {
    values = own.map(sample => channels(sample.color)[k])
    mean = values.sum() / count
    variance += values.sum(value => (value - mean).powi(2)) / (count - 1.0) / 3.0
    power += mean * mean / 3.0
  }

  (variance / count).sqrt() <= quality.noise_target * max(power.sqrt(), quality.dark_level)
}

fn Model.review(edit self) {
  for tile in 0..@tile_count() {
    if @pixels_of(tile).all(((x, y)) => @is_settled(x, y)) { @closed.add(tile) }
  }

  for index in 0..@entries.size {
    if @entries[index].fate == :held and @closed.has(@tile_of(@entries[index].sample)) {
      @entries[index].fate = :uncorroborated
    }
  }
}

// No point that can still get a sample is within the radius of any of the tile's pixel centers.
fn Model.is_finished(self, tile: Int) -> Bool {
  open = @pixels().filter(((x, y)) => not @closed.has(@tile_at(x, y)))
  @pixels_of(tile).all(((x, y)) => open.all(((u, v)) => {
    F64(max((u - x).abs(), (v - y).abs())) - 0.5 >= @settings.filter_radius
  }))
}

fn Model.tally(self) -> Tally {
  Tally {
    received: @entries.size,
    accepted: @samples(:accepted).size,
    held: @samples(:held).size,
    rejected: Rejections {
      invalid: @samples(:invalid).size,
      outside: @samples(:outside).size,
      late: @samples(:late).size,
      uncorroborated: @samples(:uncorroborated).size,
    },
  }
}

fn Model.tent(self, position: F64, pixel: Int) -> F64 {
  max(0.0, 1.0 - (F64(pixel) + 0.5 - position).abs() / @settings.filter_radius)
}

fn Model.picture(self) -> List<List<F64>> {
  accepted = @samples(:accepted)
  density = List.filled_by(@tile_count(), tile => {
    F64(accepted.count(sample => @tile_of(sample) == tile)) / F64(@pixels_of(tile).size)
  })

  @pixels().map(((x, y)) => {
    var sums = [0.0; 3], total = 0.0
    for sample in accepted {
      weight = @tent(sample.x, x) * @tent(sample.y, y)
      if weight == 0.0 { continue }
      share = weight / density[@tile_of(sample)]
      total += share
      for k, channel in channels(sample.color) { sums[k] += share * channel }
    }

    sums.map(sum => if total == 0.0 { 0.0 } else { sum / total })
  })
}

fn pick<T: Copy>(edit rng: random.Rng, choices: [T]) -> T { choices[rng.below(choices.size)] }

fn any_settings(edit rng: random.Rng) -> Settings {
  min_samples = 1 + rng.below(3)
  Settings {
    width: 1 + rng.below(7),
    height: 1 + rng.below(5),
    tile_size: 1 + rng.below(3),
    filter: :tent,
    filter_radius: pick(edit rng, [0.5, 1.0, 1.5, 2.25]),
    quality: Quality {
      min_samples,
      max_samples: min_samples + rng.below(6),
      noise_target: 0.3,
      dark_level: 0.5,
    },
    outliers: Outliers {
      threshold: pick(edit rng, [0.0, 2.0]),
      ratio: pick(edit rng, [1.0, 4.0]),
      witnesses: 1 + rng.below(3),
    },
  }
}

// These are at the centers of the 256 steps that the library rounds a position to.
fn any_position(edit rng: random.Rng, side: Int) -> F64 {
  if rng.below(40) == 0 {
    return pick(edit rng, [F64.nan(), F64.infinity(), -0.25, F64(side)])
  }

  (F64(rng.below(side * 256)) + 0.5) / 256.0
}

fn any_channel(edit rng: random.Rng) -> F32 {
  match rng.below(60) {
    0 => pick(edit rng, [F32.nan(), F32.infinity(), -1.0, 0.0, F32.max_value()])
    1..=3 => F32(1 << rng.below(8))
    else => F32(rng.float())
  }
}

fn any_sample(edit rng: random.Rng, settings: Settings) -> Sample {
  Sample {
    x: any_position(edit rng, settings.width),
    y: any_position(edit rng, settings.height),
    color: Color {
      red: any_channel(edit rng),
      green: any_channel(edit rng),
      blue: any_channel(edit rng),
    },
  }
}

test "a film agrees with the model after each batch and review" (seed: u32) {
  var rng = random.new(seed)
  settings = any_settings(edit rng)
  var real = Film.new(settings), model = Model { settings }, finished = Set<Int>()
  tiles = List.filled_by(model.tile_count(), tile => tile)
  for _ in 0..8 {
    size = rng.below(2 * settings.width * settings.height + 1)
    batch = List.filled_by(size, _ => any_sample(edit rng, settings))
    rejected_before = model.tally().rejected.total()
    model.add(batch)
    expect real.add(batch) == model.tally().rejected.total() - rejected_before
    expect real.tally() == model.tally()

    if rng.below(3) > 0 {
      model.review()
      review = real.review()
      expect review.work.map(item => item.tile).sorted()
        == tiles.filter(tile => not model.closed.has(tile))
      expect review.finished
        == tiles.filter(tile => not finished.has(tile) and model.is_finished(tile))
      expect real.tally() == model.tally()
      for tile in review.finished { finished.add(tile) }
    }

    preview = real.preview()
    for at, wanted in model.picture() {
      for k, channel in channels(preview[at]) {
        expect channel.is_near(wanted[k], 1e-6 * wanted[k])
      }
    }

    for tile in tiles {
      shown = model.pixels_of(tile).map(((x, y)) => preview[y * settings.width + x])
      if real.final_tile(tile) is some(given) {
        expect finished.has(tile) and given.pixels == shown
      } else {
        expect not finished.has(tile)
      }
    }
  }
}
