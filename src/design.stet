// A spread that someone has laid out by hand.
import ./picture { Picture }
import ./placement { find_crop, suits }
import ./templates { Template }

// `names` has the picture for each frame, spelled as it was added.
pub data Design { template: Template, names: List<Text> }
  where names.size == template.frames.size and names.size > 0

// The picture is in this design, but has no safe crop in its frame.
pub fn Design.is_spoiled_by(self, picture: Picture) -> Bool {
  claim result == any at, name in @names {
    name == picture.name and not suits(picture, @template.frames[at])
  }

  any at, name in @names {
    name == picture.name and find_crop(picture, @template.frames[at]) is none
  }
}
