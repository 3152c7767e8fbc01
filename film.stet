// Gathers a renderer's light samples into finished tiles.

import ./src/canvas { Canvas }
import ./src/filters { Filter, Kernel, Radius }
import ./src/grid { Area, Side }
import ./src/samples { Color, Sample }

pub data Settings { width: Side, height: Side, filter: Filter, filter_radius: Radius }

// Settings to start from, for a scene in which white is about 1.
export fn default_settings(width: Side, height: Side) -> Settings {
  Settings { width, height, filter: :gaussian, filter_radius: 1.5 }
}

// How many samples were rejected, for each reason.
pub data Rejections {
  // A number was NaN or infinite, or a channel was negative.
  invalid: Size = 0,
  // The position wasn't in the picture.
  outside: Size = 0,
}

export fn Rejections.total(self) -> Int { @invalid + @outside }

// What has become of all the samples so far.
pub data Tally { received: Int, accepted: Int, rejected: Rejections }

// One picture that's being rendered.
pub type Film {
  canvas: Canvas,
  received: Size = 0,
  accepted: Size = 0,
  rejected: Rejections = Rejections {},
}

export fn Film.new(settings: Settings) -> Film {
  kernel = Kernel.new(settings.filter, settings.filter_radius)
  Film { canvas: Canvas.new(settings.width, settings.height, kernel) }
}

// Takes a batch of samples, which may be from anywhere in the picture and in any order. A bad one
// is rejected without affecting the rest. Returns how many of them were rejected.
export fn Film.add(edit self, batch: [Sample]) -> Int {
  rejected_before = @rejected.total()
  for sample in batch {
    @received += 1
    match sample.check(@canvas.width, @canvas.height) {
      :invalid => @rejected.invalid += 1
      :outside => @rejected.outside += 1
      :usable(checked) => {
        @canvas.spread(checked)
        @accepted += 1
      }
    }
  }

  @rejected.total() - rejected_before
}

export fn Film.tally(self) -> Tally {
  Tally { received: @received, accepted: @accepted, rejected: @rejected }
}

// The whole picture as it stands, row by row. A pixel that no sample has reached is black.
export fn Film.preview(self) -> List<Color> {
  @canvas.develop(Area { left: 0, top: 0, right: @canvas.width, bottom: @canvas.height })
}
