// A spread that someone has laid out by hand.
import ./crops { suits }
import ./picture { Picture }
import ./placement { find_crop }
import ./spread { Layout }
import ./templates { Template }

// `names` has the picture for each frame, spelled as it was added.
pub data Design { template: Template, names: List<Text> }
  where names.size == template.frames.size and names.size > 0

// The picture is in this design, but has no safe crop in its frame.
pub fn Design.is_spoiled_by(self, picture: Picture) -> Bool {
  claim result == any at, name in @names {
    name == picture.name and not suits(picture, @template.frames[at])
  }

  any at, name in @names {
    name == picture.name and find_crop(picture, @template.frames[at]) is none
  }
}

// If the layout has any picture of one of these designs, it's exactly that design.
pub spec fn honors_designs(layout: Layout, designs: [Design]) -> Bool {
  every placement in layout.placements {
    every design in designs {
      if design.names.has(placement.picture.name) { is_print_of(layout, design) }
    }
  }
}

pub spec fn is_print_of(layout: Layout, design: Design) -> Bool {
  layout.template == design.template.name
    and layout.placements.size == design.names.size
    and every at, placement in layout.placements {
      placement.picture.name == design.names[at] and placement.frame == design.template.frames[at]
    }
}
