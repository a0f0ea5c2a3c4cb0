// Why the search for a crop misses none, and finds the one with the most margin.
part of placement

proof fn fold_in_columns(face: Rect, crop: Rect, frame: Rect) {
  require is_clear_of_fold(face, crop, frame)
  claim face.x + face.width <= crop.x + ((fold_left - frame.x) * crop.width).floor_div(frame.width)
    or face.x >= crop.x + ((fold_right - frame.x) * crop.width).ceil_div(frame.width)
}

spec fn has_room_for_fold(faces: [Rect], left: Int, right: Int) -> Bool {
  every face in faces { face.x + face.width <= left or face.x >= right }
}

// Slides a crop from a safe start toward an unsafe one, for as long as it stays safe.
spec fn last_safe_start(faces: [Rect], left: Int, right: Int, from: Int, toward: Int) -> Int {
  decreases (toward - from).abs()
  claim min(from, toward) <= result <= max(from, toward)
  claim if has_room_for_fold(faces, from + left, from + right)
      and not has_room_for_fold(faces, toward + left, toward + right) {
    has_room_for_fold(faces, result + left, result + right) and any face in faces {
      result == face.x + face.width - left or result == face.x - right
    }
  }

  if from == toward { return from }
  next = if from < toward { from + 1 } else { from - 1 }
  if has_room_for_fold(faces, next + left, next + right) {
    last_safe_start(faces, left, right, next, toward)
  } else {
    from
  }
}

proof fn off_fold_is_no_harder(other: Rect, frame: Rect) {
  require shape_of(other) == shape_of(frame), other.x + other.width <= 290 or other.x >= 310
  claim every picture: Picture {
    if suits(picture, frame) { suits(picture, other) }
  }
}

proof fn best_starts_keep_margins(
  columns: Span,
  rows: Span,
  crop: Rect,
  picture: Picture,
  frame: Rect,
) {
  require columns == Span { ..empty_columns(picture, frame, crop.width), faces: columns.faces }
  require rows == Span { ..empty_rows(picture, frame, crop.height), faces: rows.faces }
  require are_bounds(columns, rows, picture.faces)
  require every slid: Rect {
    if slid.width == crop.width
        and slid.height == crop.height
        and is_safe_crop(slid, picture, frame) {
      columns.margin(crop.x) >= columns.margin(slid.x)
        and rows.margin(crop.y) >= rows.margin(slid.y)
    }
  }

  claim keeps_margins(crop, picture, frame)
}

// The spans have the smallest box that holds these faces.
spec fn are_bounds(columns: Span, rows: Span, faces: [Rect]) -> Bool {
  (left, right) = columns.faces else return faces.size == 0 and rows.faces is none
  (top, bottom) = rows.faces else return false
  (every face in faces {
    left <= face.x
      and face.x + face.width <= right
      and top <= face.y
      and face.y + face.height <= bottom
  })
    and (any face in faces { face.x == left })
    and (any face in faces { face.x + face.width == right })
    and (any face in faces { face.y == top })
    and any face in faces { face.y + face.height == bottom }
}
