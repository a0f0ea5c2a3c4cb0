// Why the search for a crop misses none.
part of placement

proof fn fold_in_columns(face: Rect, crop: Rect, frame: Rect) {
  require is_clear_of_fold(face, crop, frame)
  claim face.x + face.width <= crop.x + ((fold_left - frame.x) * crop.width).floor_div(frame.width)
    or face.x >= crop.x + ((fold_right - frame.x) * crop.width).ceil_div(frame.width)
}

spec fn is_gap(faces: [Rect], left: Int, right: Int) -> Bool {
  every face in faces { face.x + face.width <= left or face.x >= right }
}

// Slides a crop from a safe start toward an unsafe one, for as long as it stays safe.
spec fn last_gap(faces: [Rect], left: Int, right: Int, from: Int, toward: Int) -> Int {
  decreases (toward - from).abs()
  claim min(from, toward) <= result <= max(from, toward)
  claim if is_gap(faces, from + left, from + right)
      and not is_gap(faces, toward + left, toward + right) {
    is_gap(faces, result + left, result + right) and any face in faces {
      result == face.x + face.width - left or result == face.x - right
    }
  }

  if from == toward { return from }
  next = if from < toward { from + 1 } else { from - 1 }
  if is_gap(faces, next + left, next + right) {
    last_gap(faces, left, right, next, toward)
  } else {
    from
  }
}

proof fn off_fold_is_no_harder(other: Rect, frame: Rect) {
  require shape_of(other) == shape_of(frame), other.x + other.width <= 290 or other.x >= 310
  claim every picture: Picture {
    if suits(picture, frame) { suits(picture, other) }
  }
}
