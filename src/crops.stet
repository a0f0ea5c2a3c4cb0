// What a good crop is. Only claims use these, and placement.stet has the search for one.
import ./geometry { Rect }
import ./picture { Picture }

pub spec fn is_safe_crop(crop: Rect, picture: Picture, frame: Rect) -> Bool {
  is_inside(crop, picture)
    and every face in picture.faces { is_whole(face, crop) and is_clear_of_fold(face, crop, frame) }
}

pub spec fn is_inside(crop: Rect, picture: Picture) -> Bool {
  crop.x + crop.width <= picture.width and crop.y + crop.height <= picture.height
}

pub spec fn is_whole(face: Rect, crop: Rect) -> Bool {
  crop.x <= face.x
    and face.x + face.width <= crop.x + crop.width
    and crop.y <= face.y
    and face.y + face.height <= crop.y + crop.height
}

// The face is printed to the left of 290 mm or to the right of 310. Column `c` of the picture is
// printed at `frame.x + (c - crop.x) * frame.width / crop.width`, which is multiplied out here.
pub spec fn is_clear_of_fold(face: Rect, crop: Rect, frame: Rect) -> Bool {
  (face.x + face.width - crop.x) * frame.width <= (290 - frame.x) * crop.width
    or (face.x - crop.x) * frame.width >= (310 - frame.x) * crop.width
}

pub spec fn has_shape_of(crop: Rect, frame: Rect) -> Bool {
  crop.width * frame.height == crop.height * frame.width
}

// The smallest size in whole pixels that has the frame's shape.
pub spec fn shape_of(frame: Rect) -> (Int, Int) {
  unit = frame.width.gcd(frame.height)
  (frame.width / unit, frame.height / unit)
}

// The crop is the largest of this shape that the picture allows, or 95%, 90% and so on to 70% of
// it.
pub spec fn has_allowed_size(crop: Rect, picture: Picture, shape: (Int, Int)) -> Bool {
  (across, down) = shape
  across > 0 and down > 0 and any percent in [100, 95, 90, 85, 80, 75, 70] {
    steps = (min(picture.width / across, picture.height / down) * percent).ceil_div(100)
    crop.width == steps * across and crop.height == steps * down
  }
}

// Some crop of an allowed size, anywhere in the picture, keeps its faces safe in this frame.
pub spec fn suits(picture: Picture, frame: Rect) -> Bool {
  opaque
  any crop: Rect {
    has_allowed_size(crop, picture, shape_of(frame)) and is_safe_crop(crop, picture, frame)
  }
}

// A face is within 5 mm of the paper's edge only if every safe position of the crop has one at
// least as near. The sides are judged separately from the top and bottom.
pub spec fn keeps_margins(crop: Rect, picture: Picture, frame: Rect) -> Bool {
  opaque
  every slid: Rect {
    if slid.width == crop.width
        and slid.height == crop.height
        and is_safe_crop(slid, picture, frame) {
      every face in picture.faces {
        (side, end) = (side_gap(face, crop, frame), end_gap(face, crop, frame))
        (side >= 5 * crop.width
            or any other in picture.faces { side_gap(other, slid, frame) <= side })
          and (end >= 5 * crop.height
            or any other in picture.faces { end_gap(other, slid, frame) <= end })
      }
    }
  }
}

// How far the face is printed from the nearer side of the paper, in millimeters times the crop's
// width.
spec fn side_gap(face: Rect, crop: Rect, frame: Rect) -> Int {
  min(
    frame.x * crop.width + (face.x - crop.x) * frame.width,
    (600 - frame.x) * crop.width - (face.x + face.width - crop.x) * frame.width,
  )
}

// The same for the paper's top or bottom, in millimeters times the crop's height.
spec fn end_gap(face: Rect, crop: Rect, frame: Rect) -> Int {
  min(
    frame.y * crop.height + (face.y - crop.y) * frame.height,
    (300 - frame.y) * crop.height - (face.y + face.height - crop.y) * frame.height,
  )
}
