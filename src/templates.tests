fn overlap(a: Rect, b: Rect) -> Bool {
  a.x < b.right() and b.x < a.right() and a.y < b.bottom() and b.y < a.bottom()
}

test "every template has a name of its own, and frames that are on the spread and apart" {
  for template in all {
    expect all.count(other => other.name == template.name) == 1
    for at, one in template.frames {
      expect one.right() <= 600 and one.bottom() <= 300
      expect not template.frames[..at].any(other => overlap(one, other))
    }
  }
}

test "every kind of frame has a template to itself" {
  fold = frame(290, 0, 20, 300)
  alone = all.filter(template => template.frames.size == 1).map(template => template.frames[0])
  for one in all.flat_map(template => template.frames) {
    expect alone.any(other => {
      has_same_shape = one.width * other.height == one.height * other.width
      one == other or (has_same_shape and not overlap(other, fold))
    })
  }
}
