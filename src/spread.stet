// Two facing pages of the album.
import ./placement { Placement }

pub data Layout { template: Text, placements: List<Placement> }

// `version` is the album's revision when this layout came to these pages.
pub data Spread { layout: Layout, version: Int }
