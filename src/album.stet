// The album, and the edits that people make to it. An edit that's refused changes nothing.
import server/store
import ./people { Partner }
import ./reflow { reflow }
import ./refusal { Refusal }
import ./selection { Edit, Selection }
import ./spread { locked_extent, locked_pictures, Spread }

const max_spreads = 100

pub type SpreadLimit = Int where 1 <= it <= max_spreads

// Spreads are numbered from 1.
pub type Command =
  | select(Edit)
  | limit(SpreadLimit)
  | approve(partner: Partner, number: Int, version: Int)
  | withdraw(partner: Partner, number: Int)

pub type Album {
  pub readonly selection: Selection = Selection(),
  pub readonly spreads: List<Spread> = [],
  pub readonly spread_limit: SpreadLimit = max_spreads,
  pub readonly revision: Int = 0,  // how many edits have been accepted
}

pub Album is store.Row

pub fn Album.new() -> Album { Album {} }

pub fn Album.apply(edit self, command: Command) {
  match command {
    :select(change) => @select(change)
    :limit(limit) => @set_limit(limit)
    :approve(partner, number, version) => @approve(partner, number, version)
    :withdraw(partner, number) => @withdraw(partner, number)
  }

  @revision += 1
}

fn Album.select(edit self, change: Edit) {
  var selection = @selection
  selection.apply(change)
  if disturbed_picture(change) is some(name) and locked_pictures(@spreads).has(name) {
    fail Refusal.locked
  }

  // Adding or removing a picture can't affect the spreads, since it isn't among the chosen.
  if change is not (:add(_) | :remove(_)) {
    @spreads = reflow(selection, @spreads, @spread_limit, @revision + 1)
  }

  @selection = selection
}

// The picture that couldn't stay as it is on its spread, if this edit were made.
fn disturbed_picture(change: Edit) -> Text? {
  match change {
    :mark(name, _) | :drop(name) | :move(name, _, _) | :judge(name, _, :veto) => name
    :add(_) | :remove(_) | :choose(_) | :judge(_, _, :favor | :neutral) => none
  }
}

fn Album.set_limit(edit self, limit: SpreadLimit) {
  if limit < locked_extent(@spreads) { fail Refusal.locked }
  @spreads = reflow(@selection, @spreads, limit, @revision + 1)
  @spread_limit = limit
}

fn Album.approve(edit self, partner: Partner, number: Int, version: Int) {
  edit spread = @spreads[@index_of(number)]
  if spread.version != version { fail Refusal.stale }
  if spread.layout.placements.is_empty() { fail Refusal.blank }
  spread.set_approval(partner, true)
}

fn Album.withdraw(edit self, partner: Partner, number: Int) {
  at = @index_of(number)
  if not @spreads[at].is_approved_by(partner) { fail Refusal.unapproved }
  was_locked = @spreads[at].is_locked()
  @spreads[at].set_approval(partner, false)
  if was_locked {
    @spreads = reflow(@selection, @spreads, @spread_limit, @revision + 1)
  }
}

fn Album.index_of(self, number: Int) -> Size {
  if not (1 <= number <= @spreads.size) { fail Refusal.spread }
  number - 1
}
