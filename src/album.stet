// The album, and the edits that people make to it. An edit that's refused changes nothing.
import server/store
import ./reflow { reflow }
import ./selection { Edit, Selection }
import ./spread { Spread }

const max_spreads = 100

pub type SpreadLimit = Int where 1 <= it <= max_spreads

pub type Command = select(Edit) | limit(SpreadLimit)

pub type Album {
  pub readonly selection: Selection = Selection(),
  pub readonly spreads: List<Spread> = [],
  pub readonly spread_limit: SpreadLimit = max_spreads,
  pub readonly revision: Int = 0,  // how many edits have been accepted
}

pub Album is store.Row

pub fn Album.new() -> Album { Album {} }

pub fn Album.apply(edit self, command: Command) {
  match command {
    :select(change) => @select(change)
    :limit(limit) => @set_limit(limit)
  }

  @revision += 1
}

fn Album.select(edit self, change: Edit) {
  var selection = @selection
  selection.apply(change)

  // Adding or removing a picture can't affect the spreads, since it isn't among the chosen.
  if change is not (:add(_) | :remove(_)) {
    @spreads = reflow(selection, @spreads, @spread_limit, @revision + 1)
  }

  @selection = selection
}

fn Album.set_limit(edit self, limit: SpreadLimit) {
  @spreads = reflow(@selection, @spreads, limit, @revision + 1)
  @spread_limit = limit
}
