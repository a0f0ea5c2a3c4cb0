// The album, and the edits that people make to it. An edit that's refused changes nothing.
part album/settling, proofs/album

import server/store
import ./design { honors_designs }
import ./fullness {
  as_much_is_the_most, holds_the_most, is_same_for_layout, other_cards_are_ignored,
  same_locks_leave_the_same,
}
import ./geometry { Rect }
import ./ordering { follows_order }
import ./people { Partner, Person }
import ./promises {
  adds_no_namesake, changes_crops_safely, follows_edit, forges_no_approval, has_faces,
  keeps_designs, keeps_every_approval, keeps_locked_spreads, keeps_opinions, keeps_other_edits,
  loses_no_approval, reuses_no_version, same_faces_cost_nothing, takes_faces, takes_sort,
}
import ./reflow { is_offered, keeps_locked, merit_held, reflow, renews }
import ./refusal { Refusal }
import ./selection { Edit, Opinion, Selection }
import ./spread { appearances, locked_appearances, locked_extent, locked_pictures, Spread }

const max_spreads = 100

pub type SpreadLimit = Int where 1 <= it <= max_spreads

// Spreads are numbered from 1.
pub type Command =
  | select(Edit)
  | limit(SpreadLimit)
  | approve(partner: Partner, number: Int, version: Int)
  | withdraw(partner: Partner, number: Int)

// An approval, a withdrawal or an opinion may only come from the partner whose name it's in.
pub spec fn Command.may_come_from(self, sender: Person) -> Bool {
  match self {
    :approve(partner, _, _) | :withdraw(partner, _) | :select(:judge(_, partner, _)) =>
      sender == :partner(partner)
    :limit(_)
      | :select(:add(_) | :mark(_, _) | :remove(_) | :choose(_) | :drop(_) | :move(_, _, _))
      | :select(:design(_, _) | :release(_) | :sort(_)) => true
  }
}

pub spec fn Command.withdrawn_spread(self) -> Int? {
  if self is :withdraw(_, number) { number } else { none }
}

pub type Album {
  pub readonly selection: Selection = Selection(),
  pub readonly spreads: List<Spread> = [],
  pub readonly spread_limit: SpreadLimit = max_spreads,
  pub readonly revision: Int = 0,  // how many edits have been accepted
}
  claim @spreads.size <= @spread_limit
  // allow(slow-guard): only the store reads an Album, which has at most 2,000 pictures.
  claim every spread in @spreads { is_offered(spread.layout, @selection) }
  // allow(slow-guard): as above.
  claim every name in @selection.order { appearances(@spreads, name) <= 1 }
  // allow(slow-guard): as above.
  claim every spread in @spreads { honors_designs(spread.layout, @selection.designs) }

pub Album is store.Row

// What holds of the spreads that aren't locked. It's too slow to test as the album is read from
// disk, so state.stet has it proved of a new album, and of every change.
pub spec fn Album.is_laid_out(self) -> Bool {
  opaque
  follows_order(@spreads, @selection.order) and holds_the_most(@spreads, @selection, @spread_limit)
}

pub fn Album.new() -> Album { Album {} }

pub fn Album.apply(edit self, command: Command) {
  claim if fails { identical(self, old self) }

  claim if succeeds {
    @revision == old @revision + 1 and reuses_no_version(old self, self)
  }

  claim keeps_locked_spreads(old @spreads, @spreads, command)
  claim every partner: Partner { forges_no_approval(partner, old @spreads, @spreads, command) }
  claim every partner: Partner { loses_no_approval(partner, old @spreads, @spreads, command) }
  claim every partner: Partner { keeps_opinions(partner, old @selection, @selection, command) }

  claim keeps_designs(old @selection, @selection, command)
  claim same_faces_cost_nothing(old self, self, command)
  claim changes_crops_safely(old @spreads, @spreads, command.withdrawn_spread())

  claim if (old self).is_laid_out() { @is_laid_out() }
  claim if succeeds and command is :limit(_) { @is_laid_out() }
  claim if succeeds { keeps_other_edits(old self, self, command) }
  claim adds_no_namesake(old @selection, @selection)

  // A partner can always approve the current version of a spread that isn't blank.
  claim if command is :approve(partner, number, version) {
    is_current = 1 <= number <= (old @spreads).size
      and (old @spreads)[number - 1].version == version
      and (old @spreads)[number - 1].layout.placements.size > 0
    succeeds == is_current
      and if succeeds {
        number <= @spreads.size and @spreads[number - 1].is_approved_by(partner)
      }
  }

  // And they can always withdraw an approval that they've given.
  claim if command is :withdraw(partner, number) {
    succeeds
        == (1 <= number <= (old @spreads).size
          and (old @spreads)[number - 1].is_approved_by(partner))
      and if succeeds and number <= @spreads.size {
        not @spreads[number - 1].is_approved_by(partner)
      }
  }

  // Only a locked spread can stand in the way of a veto, a drop, a mark or a page limit.
  claim if command is :select(:drop(name)) { succeeds == can_drop(old self, name) }
  claim if command is :select(:mark(name, faces)) { succeeds == can_mark(old self, name, faces) }
  claim if command is :select(:judge(name, _, opinion)) {
    succeeds == can_judge(old self, name, opinion)
  }

  claim if command is :limit(limit) { succeeds == cuts_off_no_locked(old @spreads, limit) }

  // Neither a locked spread nor a design can stand in the way of a sort.
  claim if command is :select(:sort(outfits)) { succeeds == takes_sort(old @selection, outfits) }

  reflowing = @reflowing_after(command)
  var edited: Selection? = none, limit = @spread_limit
  match command {
    :select(change) => edited = @edited_selection(change)
    :limit(asked) => limit = @checked_limit(asked)
    :approve(partner, number, version) => @approve(partner, number, version)
    :withdraw(partner, number) => @withdraw(partner, number)
  }

  @settle(edited, limit, reflowing)
  @revision += 1
}

spec fn can_judge(album: Album, spelled: Text, opinion: Opinion) -> Bool {
  name = album.selection.meaning(spelled)
  album.selection.cards.has(name)
    and (opinion is not :veto or locked_appearances(album.spreads, name) == 0)
}

spec fn can_drop(album: Album, spelled: Text) -> Bool {
  name = album.selection.meaning(spelled)
  album.selection.order.has(name) and locked_appearances(album.spreads, name) == 0
}

spec fn can_mark(album: Album, spelled: Text, faces: [Rect]) -> Bool {
  name = album.selection.meaning(spelled)
  takes_faces(album.selection, name, faces) and locked_appearances(album.spreads, name) == 0
}

spec fn cuts_off_no_locked(spreads: [Spread], limit: Int) -> Bool {
  every at, spread in spreads {
    if spread.is_locked() { at < limit }
  }
}

fn Album.edited_selection(self, change: Edit) -> Selection {
  claim if succeeds {
    follows_edit(@selection, change, result)
      and adds_no_namesake(@selection, result)
      and allows_locked(result, @spreads)
  }

  claim if succeeds and change is :add(_) | :remove(_) { is_same_for_layout(@selection, result) }
  claim if succeeds and change is :mark(name, faces) {
    if has_faces(@selection, @selection.meaning(name), faces) { identical(result, @selection) }
  }

  claim if change is :judge(name, _, opinion) { succeeds == can_judge(self, name, opinion) }
  claim if change is :drop(name) { succeeds == can_drop(self, name) }
  claim if change is :mark(name, faces) { succeeds == can_mark(self, name, faces) }
  claim if change is :sort(outfits) { succeeds == takes_sort(@selection, outfits) }

  var selection = @selection
  selection.apply(change)
  prove every name: Text { locked_appearances(@spreads, name) >= 0 }
  if @has_locked(change.disturbed_pictures()) { fail Refusal.locked }
  proof locked_spreads_honor_designs(self, change, selection)
  selection
}

// One of these pictures is on a locked spread.
fn Album.has_locked(self, names: [Text]) -> Bool {
  claim result == any name in names { locked_appearances(@spreads, @selection.meaning(name)) > 0 }

  if names.is_empty() { return false }
  (locked, directory) = (locked_pictures(@spreads), @selection.directory())
  names.any(name => locked.has(directory.name_for(name)))
}

fn Album.checked_limit(self, limit: SpreadLimit) -> SpreadLimit {
  claim succeeds == cuts_off_no_locked(@spreads, limit) and if succeeds { result == limit }

  if limit < locked_extent(@spreads) { fail Refusal.locked }
  limit
}

fn Album.approve(edit self, partner: Partner, number: Int, version: Int) {
  at = @index_of(number)
  if @spreads[at].version != version { fail Refusal.stale }
  if @spreads[at].layout.placements.is_empty() { fail Refusal.blank }
  @set_approval(at, partner, true)
}

fn Album.withdraw(edit self, partner: Partner, number: Int) {
  at = @index_of(number)
  if not @spreads[at].is_approved_by(partner) { fail Refusal.unapproved }
  @set_approval(at, partner, false)
}

fn Album.set_approval(edit self, at: Size, partner: Partner, approves: Bool) {
  require at < @spreads.size
  spec was = (old @spreads)[at]
  claim @spreads.size == (old @spreads).size
    and every other, spread in @spreads { other == at or spread == (old @spreads)[other] }
  claim @spreads[at].layout == was.layout and @spreads[at].version == was.version
  claim every each: Partner {
    @spreads[at].is_approved_by(each)
      == if each == partner { approves } else { was.is_approved_by(each) }
  }

  claim identical(@selection, old @selection)
    and @spread_limit == old @spread_limit
    and @revision == old @revision
  claim if (old self).is_laid_out() and @spreads[at].is_locked() == was.is_locked() {
    @is_laid_out()
  }

  claim if (old self).is_laid_out() and approves { follows_order(@spreads, @selection.order) }

  @spreads[at].set_approval(partner, approves)
  prove if @spreads[at].is_locked() == was.is_locked() {
    holds_the_most(@spreads, @selection, @spread_limit)
      == holds_the_most(old @spreads, @selection, @spread_limit)
  } by {
    same_locks_leave_the_same(old @spreads, @spreads, @selection)
  }
}

fn Album.index_of(self, number: Int) -> Size {
  if not (1 <= number <= @spreads.size) { fail Refusal.spread }
  number - 1
}
