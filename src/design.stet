// A spread that someone has laid out by hand.
import ./templates { Template }

// `names` has the picture for each frame, spelled as it was added.
pub data Design { template: Template, names: List<Text> }
  where names.size == template.frames.size and names.size > 0
