fn rect(x: Int, y: Int, width: Int, height: Int) -> Rect { Rect { x, y, width, height } }

fn shot(width: Int, height: Int, faces: List<Rect>) -> Picture {
  Picture { name: "shot", width, height, outfit: "suit", faces }
}

const left_square = rect(20, 20, 260, 260)
const whole_spread = rect(0, 0, 600, 300)

test "a picture with no faces is cropped around its middle" {
  expect place(shot(6000, 4000, []), left_square)?.crop == rect(1000, 0, 4000, 4000)
  expect place(shot(6000, 4000, []), whole_spread)?.crop == rect(0, 500, 6000, 3000)
}

test "the crop follows a face to the picture's edge" {
  picture = shot(6000, 4000, [rect(5500, 100, 500, 500)])
  expect place(picture, left_square)?.crop == rect(2000, 0, 4000, 4000)
}

test "faces that are further apart than the crop is wide don't fit" {
  expect place(shot(6000, 4000, [rect(0, 0, 9, 9), rect(3991, 0, 9, 9)]), left_square) is not none
  expect place(shot(6000, 4000, [rect(0, 0, 9, 9), rect(3992, 0, 9, 9)]), left_square) is none
}

test "a couple may stand on either side of the fold" {
  couple = shot(6000, 4000, [rect(2400, 1000, 500, 500), rect(3100, 1000, 500, 500)])
  expect place(couple, whole_spread)?.crop == rect(0, 50, 6000, 3000)
}

test "the crop zooms in to move a face out of the fold" {
  centered = shot(6000, 4000, [rect(2800, 1000, 400, 400)])
  expect place(centered, whole_spread)?.crop == rect(590, 120, 5400, 2700)
}

test "a close-up can't cross the fold" {
  expect place(shot(6000, 4000, [rect(1800, 800, 2400, 2400)]), whole_spread) is none
}

// Works in millimeters, as someone with a ruler would.
fn is_safe(picture: Picture, frame: Rect, crop: Rect) -> Bool {
  picture.faces.all(face => {
    start = F64(frame.x) + F64((face.x - crop.x) * frame.width) / F64(crop.width)
    end = F64(frame.x) + F64((face.right() - crop.x) * frame.width) / F64(crop.width)
    is_whole = crop.x <= face.x
      and face.right() <= crop.right()
      and crop.y <= face.y
      and face.bottom() <= crop.bottom()
    is_whole and (end <= 290.0 or start >= 310.0)
  })
}

type Corner = Int where 0 <= it <= 39
type FaceSide = Int where 1 <= it <= 12
type Margin = Int where 0 <= it <= 25

test "the largest safe crop is found, as trying every position shows" (
  marks: [(Corner, Corner, FaceSide)],
  right_margin: Margin,
  bottom_margin: Margin,
) {
  faces = marks.first_items(4).map(((x, y, side)) => rect(x, y / 2, side, side))
  width = (faces.map(face => face.right()).max() else 1) + right_margin
  height = (faces.map(face => face.bottom()).max() else 1) + bottom_margin
  picture = shot(width, height, faces)

  for (frame, across, down) in [
    (left_square, 1, 1),
    (whole_spread, 2, 1),
    (rect(150, 0, 450, 300), 3, 2),
    (rect(300, 0, 200, 300), 2, 3),
  ] {
    var widest = 0
    for zoom in 70..=100 by 5 {
      steps = (min(width / across, height / down) * zoom).ceil_div(100)
      if steps == 0 { continue }
      for x in 0..=width - steps * across {
        for y in 0..=height - steps * down {
          crop = rect(x, y, steps * across, steps * down)
          if is_safe(picture, frame, crop) { widest = crop.width }
        }
      }
    }

    found = place(picture, frame)
    expect (found?.crop.width else 0) == widest
    if found is some(placed) { expect is_safe(picture, frame, placed.crop) }
  }
}

// The millimeters between the paper's sides and the nearest face, and the same for its top and
// bottom. More than 5 are no better.
fn margins(picture: Picture, frame: Rect, crop: Rect) -> (F64, F64) {
  var sides = 5 * crop.width, ends = 5 * crop.height
  for face in picture.faces {
    for column in [Int(face.x), face.right()] {
      printed = frame.x * crop.width + (column - crop.x) * frame.width
      sides = min(sides, min(printed, 600 * crop.width - printed))
    }

    for row in [Int(face.y), face.bottom()] {
      printed = frame.y * crop.height + (row - crop.y) * frame.height
      ends = min(ends, min(printed, 300 * crop.height - printed))
    }
  }

  (F64(sides) / F64(crop.width), F64(ends) / F64(crop.height))
}

// How many pixels the crop is, across and down, from having its faces in the middle and 40% down.
fn off_center(picture: Picture, crop: Rect) -> (Int, Int) {
  faces = picture.faces
  (x, y) = if faces.is_empty() {
    ((picture.width - crop.width) / 2, (picture.height - crop.height) / 2)
  } else {
    (
      middle(faces.flat_map(face => [Int(face.x), face.right()])) - crop.width / 2,
      middle(faces.flat_map(face => [Int(face.y), face.bottom()])) - crop.height * 2 / 5,
    )
  }

  ((crop.x - x).abs(), (crop.y - y).abs())
}

fn middle(edges: [Int]) -> Int { (edges.sorted()[0] + edges.sorted()[edges.size - 1]) / 2 }

type Inset = Int where 0 <= it <= 9

test "no safe position has more margin, or as much and is better centered, as trying each shows" (
  borders: [Margin; 4],
  insets: [Inset; 4],
  near_fold: (Corner, FaceSide),
) {
  frame = each(
    whole_spread,
    left_square,
    rect(0, 50, 600, 200),
    rect(0, 0, 450, 300),
    rect(150, 0, 450, 300),
  )

  // A pixel is about a millimeter. Faces are near two of the frame's corners, and near the fold.
  faces = [
    rect(insets[0], insets[1], 9, 9),
    rect(frame.width - 9 - insets[2], frame.height - 9 - insets[3], 9, 9),
    rect(min(275 - frame.x + near_fold.0, frame.width - 12), 99, near_fold.1, near_fold.1),
  ].filter(_ => each(true, false))
  picture = shot(
    borders[0] + frame.width + borders[2],
    borders[1] + frame.height + borders[3],
    faces.map(face => Rect { ..face, x: borders[0] + face.x, y: borders[1] + face.y }),
  )

  crop = place(picture, frame)?.crop else return
  (sides, ends) = margins(picture, frame, crop)
  (across, down) = off_center(picture, crop)
  for x in 0..=picture.width - crop.width {
    slid = Rect { ..crop, x }
    if not is_safe(picture, frame, slid) { continue }
    expect (margins(picture, frame, slid).0, -off_center(picture, slid).0) <= (sides, -across)
  }

  for y in 0..=picture.height - crop.height {
    slid = Rect { ..crop, y }
    if not is_safe(picture, frame, slid) { continue }
    expect (margins(picture, frame, slid).1, -off_center(picture, slid).1) <= (ends, -down)
  }
}
