// The album, and the edits that people make to it. An edit that's refused changes nothing.
import server/store
import ./people { Partner }
import ./reflow { is_offered, reflow }
import ./refusal { Refusal }
import ./selection { Edit, Selection }
import ./spread { appearances, locked_extent, locked_pictures, Spread }

const max_spreads = 100

pub type SpreadLimit = Int where 1 <= it <= max_spreads

// Spreads are numbered from 1.
pub type Command =
  | select(Edit)
  | limit(SpreadLimit)
  | approve(partner: Partner, number: Int, version: Int)
  | withdraw(partner: Partner, number: Int)

pub type Album {
  pub readonly selection: Selection = Selection(),
  pub readonly spreads: List<Spread> = [],
  pub readonly spread_limit: SpreadLimit = max_spreads,
  pub readonly revision: Int = 0,  // how many edits have been accepted
}
  claim @spreads.size <= @spread_limit
  // allow(slow-guard): only the store reads an Album, which has at most 2,000 pictures.
  claim every spread in @spreads { is_offered(spread.layout, @selection) }
  // allow(slow-guard): as above.
  claim every name in @selection.order { appearances(@spreads, name) <= 1 }

pub Album is store.Row

pub fn Album.new() -> Album { Album {} }

pub fn Album.apply(edit self, command: Command) {
  claim if fails { identical(self, old self) }

  // A spread that both partners approved stays on its pages, with the same pictures, crops and
  // approvals, unless this is a withdrawal from that very spread.
  claim every at, spread in old @spreads {
    is_withdrawal = command is :withdraw(_, number) and number == at + 1
    if spread.partner1_approves and spread.partner2_approves and not is_withdrawal {
      at < @spreads.size and @spreads[at] == spread
    }
  }

  // A spread has a partner's approval only if it's unchanged, and either it had that approval
  // already or the partner has just named its number and version.
  claim every at, spread in @spreads {
    every partner: Partner {
      if spread.is_approved_by(partner) {
        at < (old @spreads).size
          and (old @spreads)[at].layout == spread.layout
          and (old @spreads)[at].version == spread.version
          and ((old @spreads)[at].is_approved_by(partner)
            or command == :approve(partner, at + 1, spread.version))
      }
    }
  }

  match command {
    :select(change) => @select(change)
    :limit(limit) => @set_limit(limit)
    :approve(partner, number, version) => @approve(partner, number, version)
    :withdraw(partner, number) => @withdraw(partner, number)
  }

  @revision += 1
}

fn Album.select(edit self, change: Edit) {
  var selection = @selection
  selection.apply(change)
  if change.disturbed_picture() is some(name) and locked_pictures(@spreads).has(name) {
    fail Refusal.locked
  }

  // Adding or removing a picture can't affect the spreads, since it isn't among the chosen.
  if change is not (:add(_) | :remove(_)) {
    @spreads = reflow(selection, @spreads, @spread_limit, @revision + 1)
  }

  @selection = selection
}

fn Album.set_limit(edit self, limit: SpreadLimit) {
  if limit < locked_extent(@spreads) { fail Refusal.locked }
  @spreads = reflow(@selection, @spreads, limit, @revision + 1)
  @spread_limit = limit
}

fn Album.approve(edit self, partner: Partner, number: Int, version: Int) {
  edit spread = @spreads[@index_of(number)]
  if spread.version != version { fail Refusal.stale }
  if spread.layout.placements.is_empty() { fail Refusal.blank }
  spread.set_approval(partner, true)
}

fn Album.withdraw(edit self, partner: Partner, number: Int) {
  at = @index_of(number)
  if not @spreads[at].is_approved_by(partner) { fail Refusal.unapproved }
  was_locked = @spreads[at].is_locked()
  @spreads[at].set_approval(partner, false)
  if was_locked {
    @spreads = reflow(@selection, @spreads, @spread_limit, @revision + 1)
  }
}

fn Album.index_of(self, number: Int) -> Size {
  if not (1 <= number <= @spreads.size) { fail Refusal.spread }
  number - 1
}
