// The two-page templates. A spread is 600 by 300 millimeters, and folds at 300.
import ./crops { suits }
import ./geometry { Rect }
import ./picture { Picture }
import ./placement { can_stand_in, find_crop }

// The frames are in reading order.
pub data Template { name: Text, frames: List<Rect> }
  where frames.all(each => each.right() <= 600 and each.bottom() <= 300)

pub const page_width = 300

fn frame(x: Int, y: Int, width: Int, height: Int) -> Rect { Rect { x, y, width, height } }

// Arrangements of one page, as they'd be on the left.
const pages: List<Template> = [
  Template { name: "landscape", frames: [frame(15, 60, 270, 180)] },
  Template { name: "portrait", frames: [frame(60, 15, 180, 270)] },
  Template { name: "square", frames: [frame(20, 20, 260, 260)] },
  Template { name: "stack", frames: [frame(54, 17, 192, 128), frame(54, 155, 192, 128)] },
  Template { name: "pair", frames: [frame(17, 54, 128, 192), frame(155, 54, 128, 192)] },
  Template {
    name: "grid",
    frames: [
      frame(15, 15, 130, 130),
      frame(155, 15, 130, 130),
      frame(15, 155, 130, 130),
      frame(155, 155, 130, 130),
    ],
  },
]

const across_the_fold: List<Template> = [
  Template { name: "bleed", frames: [frame(0, 0, 600, 300)] },
  Template { name: "panorama", frames: [frame(0, 50, 600, 200)] },
  Template { name: "wide+blank", frames: [frame(0, 0, 450, 300)] },
  Template { name: "blank+wide", frames: [frame(150, 0, 450, 300)] },
  Template { name: "wide+portrait", frames: [frame(0, 0, 450, 300), frame(465, 60, 120, 180)] },
  Template { name: "portrait+wide", frames: [frame(15, 60, 120, 180), frame(150, 0, 450, 300)] },
]

// Every kind of frame also has a template to itself, so a picture that suits any frame can be
// placed whatever its neighbors are.
pub type Catalog = List<Template> where has_every_kind_alone(it)

fn has_every_kind_alone(templates: [Template]) -> Bool {
  templates.all(template => {
    template.frames.all(one => {
      templates.any(other => other.frames is [alone] and can_stand_in(alone, one))
    })
  })
}

pub const blank: Template = Template { name: "blank", frames: [] }

pub const all: Catalog = combine_pages() + across_the_fold + [blank]

fn combine_pages() -> List<Template> {
  var spreads = List<Template>()
  for right in pages {
    right_frames = right.frames.map(each => Rect { ..each, x: each.x + page_width })
    for left in pages {
      spreads.push(Template {
        name: "{left.name}+{right.name}",
        frames: left.frames + right_frames,
      })
    }

    if right_frames.size == 1 {
      spreads.push(Template { name: "blank+{right.name}", frames: right_frames })
    }
  }

  spreads
}

// The template has just a frame for each picture, and each has a safe crop in its own.
pub spec fn Template.is_suited_by(self, pictures: [Picture]) -> Bool {
  @frames.size == pictures.size and every at, one in @frames { suits(pictures[at], one) }
}

pub fn Template.holds(self, pictures: [Picture]) -> Bool {
  claim result == @is_suited_by(pictures)

  @frames.size == pictures.size
    and every at, one in @frames { find_crop(pictures[at], one) is not none }
}

// The names of the templates that hold these pictures, in ASCII order.
pub fn holding(pictures: [Picture]) -> List<Text> {
  claim every name: Text {
    result.has(name)
      == any template in all { template.name == name and template.is_suited_by(pictures) }
  }

  var names = List<Text>()
  for at, template in all {
    invariant every name: Text {
      names.has(name)
        == any tried in all[..at] { tried.name == name and tried.is_suited_by(pictures) }
    }

    if template.holds(pictures) { names.push(template.name) }
  }

  names.sorted()
}

pub spec fn suits_some_frame(picture: Picture) -> Bool {
  any template in all {
    any one in template.frames { suits(picture, one) }
  }
}

// Only the frames that have a template to themselves need to be tried.
pub fn has_frame_for(picture: Picture) -> Bool {
  claim result == suits_some_frame(picture)

  proof a_frame_has_a_stand_in(all, picture)
  all.any(template => template.frames is [alone] and find_crop(picture, alone) is not none)
}

pub proof fn a_frame_has_a_stand_in(catalog: Catalog, picture: Picture) {
  claim every template in catalog {
    every one in template.frames {
      if suits(picture, one) {
        any other in catalog { other.frames is [alone] and suits(picture, alone) }
      }
    }
  }
}
