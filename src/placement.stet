// Crops a picture for a frame, keeping its faces whole and out of the fold, and where it can, away
// from the paper's edges.
part proofs/placement

import server/store
import ./crops {
  has_allowed_size, has_shape_of, is_clear_of_fold, is_inside, is_safe_crop, is_whole,
  keeps_margins, shape_of, suits,
}
import ./geometry { Length, Offset, Rect }
import ./picture { Picture }
import ./span { margin_has_no_dip, Span }

// A spread is two pages of 300 by 300 millimeters. The binding hides 10 on each side of the fold.
const paper_width = 600
const paper_height = 300
const fold_left = 290
const fold_right = 310

// A crop is as large as the picture allows. If that leaves a face in the fold, a smaller one has
// more room to slide, so these percentages of its width are tried in turn.
const zooms = [100, 95, 90, 85, 80, 75, 70]

// The part `crop` of a picture, printed so that it fills `frame` on a spread.
pub type Placement {
  pub readonly picture: Picture,
  pub readonly frame: Rect,
  pub readonly crop: Rect,
}
  claim is_inside(@crop, @picture) and has_shape_of(@crop, @frame)
  claim every face in @picture.faces { is_whole(face, @crop) }
  claim every face in @picture.faces { is_clear_of_fold(face, @crop, @frame) }

pub Placement is store.Row
pub Placement is Equal

// Any picture that suits `frame` also suits `other`, since that has its shape and is off the fold.
pub fn can_stand_in(other: Rect, frame: Rect) -> Bool {
  claim every picture: Picture {
    if result and suits(picture, frame) { suits(picture, other) }
  } by {
    if result and other != frame { off_fold_is_no_harder(other, frame) }
  }

  (unit, other_unit) = (frame.width.gcd(frame.height), other.width.gcd(other.height))
  has_same_shape = other.width / other_unit == frame.width / unit
    and other.height / other_unit == frame.height / unit
  other == frame or (has_same_shape and (other.right() <= fold_left or other.x >= fold_right))
}

// Returns none if no crop keeps the picture's faces safe in this frame.
pub fn place(picture: Picture, frame: Rect) -> Placement? {
  claim if result is some(placed) { placed.picture == picture and placed.frame == frame }
  claim if result is some(placed) { keeps_margins(placed.crop, picture, frame) }
  claim (result is not none) == suits(picture, frame)

  Placement { picture, frame, crop: try find_crop(picture, frame) }
}

pub fn find_crop(picture: Picture, frame: Rect) -> Rect? {
  claim if result is some(crop) {
    is_safe_crop(crop, picture, frame) and has_shape_of(crop, frame)
  }

  claim if result is some(crop) { keeps_margins(crop, picture, frame) }
  claim (result is not none) == suits(picture, frame)

  // A crop is a whole number of these steps, so it has exactly the frame's shape.
  unit = frame.width.gcd(frame.height)
  across = frame.width / unit
  down = frame.height / unit
  most_steps = min(picture.width / across, picture.height / down)

  for tried, zoom in zooms {
    invariant every percent in zooms[..tried] {
      steps = (most_steps * percent).ceil_div(100)
      has_no_safe_crop(picture, frame, steps * across, steps * down)
    }

    steps = (most_steps * zoom).ceil_div(100)
    if steps == 0 { return none }
    if position_crop(picture, frame, steps * across, steps * down) is some(crop) {
      prove has_allowed_size(crop, picture, shape_of(frame)) and is_safe_crop(crop, picture, frame)
      return crop
    }
  }

  none
}

spec fn has_no_safe_crop(picture: Picture, frame: Rect, width: Int, height: Int) -> Bool {
  every crop: Rect {
    if crop.width == width and crop.height == height { not is_safe_crop(crop, picture, frame) }
  }
}

// Slides a crop of this size over the picture. Of the safe positions that leave the faces the most
// margin, it takes the one that best centers them.
fn position_crop(picture: Picture, frame: Rect, width: Int, height: Int) -> Rect? {
  require 1 <= width <= picture.width, 1 <= height <= picture.height
  claim if result is some(crop) {
    is_safe_crop(crop, picture, frame) and crop.width == width and crop.height == height
  }

  claim if result is some(crop) { keeps_margins(crop, picture, frame) }
  claim if result is none { has_no_safe_crop(picture, frame, width, height) }

  var columns = empty_columns(picture, frame, width), rows = empty_rows(picture, frame, height)
  for face in picture.faces {
    columns.include(face.x, face.right())
    rows.include(face.y, face.bottom())
  }

  // Faces look best a little above the middle.
  y = rows.away_from_edges(try rows.best_start(focus_percent: 40))

  // The fold hides the crop's columns from `left` to `right`.
  left = ((fold_left - frame.x) * width).floor_div(frame.width)
  right = ((fold_right - frame.x) * width).ceil_div(frame.width)
  prove every crop: Rect {
    if crop.width == width and crop.height == height and is_safe_crop(crop, picture, frame) {
      columns.allows(crop.x)
        and rows.allows(crop.y)
        and has_room_for_fold(picture.faces, crop.x + left, crop.x + right)
    }
  } by {
    prove every face in picture.faces {
      face.x + face.width <= crop.x + left or face.x >= crop.x + right
    } by {
      fold_in_columns(face, crop, frame)
    }
  }

  x = try start_clear_of_fold(columns, picture.faces, left, right)
  crop = Rect { x, y, width, height }
  proof best_starts_keep_margins(columns, rows, crop, picture, frame)
  crop
}

// The span from left to right, with no faces in it yet.
fn empty_columns(picture: Picture, frame: Rect, crop_width: Length) -> Span {
  Span {
    picture_length: picture.width,
    crop_length: crop_width,
    frame_start: frame.x,
    frame_length: frame.width,
    paper_length: paper_width,
  }
}

// The same from top to bottom.
fn empty_rows(picture: Picture, frame: Rect, crop_height: Length) -> Span {
  Span {
    picture_length: picture.height,
    crop_length: crop_height,
    frame_start: frame.y,
    frame_length: frame.height,
    paper_length: paper_height,
  }
}

fn start_clear_of_fold(columns: Span, faces: [Rect], left: Int, right: Int) -> Int? {
  claim if result is some(x) {
    columns.allows(x) and has_room_for_fold(faces, x + left, x + right)
  }

  claim every other: Offset {
    if columns.allows(other) and has_room_for_fold(faces, other + left, other + right) {
      result is some(x) and columns.margin(x) >= columns.margin(other)
    }
  }

  centered = try columns.best_start(focus_percent: 50)
  ideal = columns.away_from_edges(centered)
  if avoids_fold(faces, ideal + left, ideal + right) { return ideal }

  // Otherwise the best safe start has some face right beside the fold.
  var beside_fold = List<Int>()
  for at, face in faces {
    invariant every seen in faces[..at] {
      beside_fold.has(seen.x + seen.width - left) and beside_fold.has(seen.x - right)
    }

    beside_fold.extend([face.right() - left, face.x - right])
  }

  safe = beside_fold.filter(x => columns.allows(x) and avoids_fold(faces, x + left, x + right))
  prove every other: Offset {
    if columns.allows(other) and has_room_for_fold(faces, other + left, other + right) {
      any x in safe { columns.margin(x) >= columns.margin(other) }
    }
  } by {
    spec edge = last_safe_start(faces, left, right, other, ideal)
    margin_has_no_dip(columns, other, edge, ideal)
    prove beside_fold.has(edge)
    prove safe.has(edge)
  }

  try safe.max_by(x => (columns.margin(x), -(x - centered).abs()))
}

fn avoids_fold(faces: [Rect], left: Int, right: Int) -> Bool {
  claim result == has_room_for_fold(faces, left, right)

  faces.all(face => face.right() <= left or face.x >= right)
}
