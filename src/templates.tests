import ./samples { sample }

fn overlap(a: Rect, b: Rect) -> Bool {
  a.x < b.right() and b.x < a.right() and a.y < b.bottom() and b.y < a.bottom()
}

test "every template has a name of its own, and frames that are on the spread and apart" {
  for template in all {
    expect all.count(other => other.name == template.name) == 1
    for at, one in template.frames {
      expect one.right() <= 600 and one.bottom() <= 300
      expect not template.frames[..at].any(other => overlap(one, other))
    }
  }
}

test "every kind of frame has a template to itself" {
  fold = frame(290, 0, 20, 300)
  alone = all.filter(template => template.frames.size == 1).map(template => template.frames[0])
  for one in all.flat_map(template => template.frames) {
    expect alone.any(other => {
      has_same_shape = one.width * other.height == one.height * other.width
      one == other or (has_same_shape and not overlap(other, fold))
    })
  }
}

test "the templates that hold some pictures go by each one's faces in turn, in ASCII order" {
  (wide, tall) = (sample("wide", :close_up), sample("tall", :portrait))
  expect holding([wide]) == ["blank+landscape", "blank+square"]
  expect holding([sample("row", :long_group)]) == ["panorama"]
  expect holding([sample("party", :whole_party)]) == []
  expect holding([wide, tall]).has("landscape+portrait")
  expect not holding([tall, wide]).has("landscape+portrait")
  expect holding([tall, tall]).is_sorted() and holding([tall, tall]).size == 11
}

const instructions: [u8] = embed "../README.md"

test "README.md lists every template with its frames" {
  rows = all
    .filter(template => template != blank)
    .sorted_by(template => template.name[..])
    .map(template => {
      "| `{template.name}` | {template.frames.map(one => one.notation()).join(" ")} |\n"
    })

  expect instructions.contains("|-|-|\n{rows.join("")}\n")
}
