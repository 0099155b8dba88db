// Keeps account of what's taken in a panel, and finds free places for labels.
import ./svg { Frame }

// What can be in a label's way. A label that can't be clear of everything may cover a stroke, and
// failing that a mark, but never a red number.
pub type Layer =
  | stroke  // A bar, a line or a side of the triangle.
  | mark    // A grey cross or arrow, its number, or a label of the triangle.
  | red_number

// The search for the nearest free place tries places that are this many pixels apart.
const search_step = 6.0

// `room` is the panel's frame, and the lists cover what's in each layer.
pub type Space {
  pub readonly room: Frame,
  strokes: List<Frame> = [],
  marks: List<Frame> = [],
  pub readonly red_numbers: List<Frame> = [],
}

pub fn Space.new(room: Frame) -> Space { Space { room } }

pub fn Space.reserve(edit self, layer: Layer, frames: [Frame]) {
  match layer {
    :stroke => @strokes.extend(frames)
    :mark => @marks.extend(frames)
    :red_number => @red_numbers.extend(frames)
  }
}

// Returns the first spot that's in the room, and clear of this layer and those that outrank it.
pub fn Space.first_free(self, spots: [Frame], lowest: Layer = :stroke) -> Frame? {
  spots.first_where(spot => {
    @room.encloses(spot)
      and spot.is_clear_of(@red_numbers)
      and (lowest is :red_number or spot.is_clear_of(@marks))
      and (lowest is not :stroke or spot.is_clear_of(@strokes))
  })
}

// Moves a spot as near to the point as it can be, in the room and clear of the red numbers and of
// `others`.
pub fn Space.nearest_free(self, spot: Frame, x: F64, y: F64, others: [Frame] = []) -> Frame {
  claim result.is_clear_of(@red_numbers) and result.is_clear_of(others)

  columns = (@room.width() / search_step).to_int() else panic("the room is on the page")
  rows = (@room.height() / search_step).to_int() else panic("the room is on the page")
  var spots = List<Frame>()
  for row in -rows..=rows {
    for column in -columns..=columns {
      spots.push(spot.shifted(F64(column) * search_step, F64(row) * search_step))
    }
  }

  spots
      .filter(
        each => @room.encloses(each) and each.is_clear_of(@red_numbers) and each.is_clear_of(others)
      )
      .min_by(each => (each.center_x() - x).hypot(each.center_y() - y))
    else panic("the few frames that are taken leave most of the room free")
}
