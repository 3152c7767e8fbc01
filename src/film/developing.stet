// How the tiles' light becomes the pixels of a preview or a final tile.

part of film

// Works out an area's pixels from all the tiles whose samples can reach it.
fn Film.develop(self, area: Area) -> List<Color> {
  claim is_picture_of(result, area)

  var blend = Blend.new(area)
  for index in @grid.tiles_near(area, @kernel.reach) { blend.add(@tiles[index].canvas, @kernel) }
  blend.colors()
}

fn paste(edit picture: [Color], whole: Area, pixels: [Color], part: Area) {
  require picture.size == whole.pixel_count(), pixels.size == part.pixel_count()
  require whole.has(part.left, part.top), whole.has(part.right - 1, part.bottom - 1)

  for y in part.top..part.bottom {
    for x in part.left..part.right { picture[whole.index_of(x, y)] = pixels[part.index_of(x, y)] }
  }
}
