// What a command may do to the album. These compare it before and after, and share no code with
// the commands, apart from looking up a name, which has a claim of its own. So they read the fields
// of a spread or a card, even where it has a method that would say the same.
part promises/designs, promises/edits, promises/sorts

import ./album { Album, Command }
import ./crops { suits }
import ./design { Design }
import ./geometry { Rect }
import ./moving { is_moved, is_sorted }
import ./people { Partner }
import ./picture { are_same_faces, Picture }
import ./selection { Card, Edit, Opinion, Selection }
import ./spelling { are_equivalent }
import ./spread { Layout, Spread }
import ./templates

// A locked spread stays on its pages, with the same pictures, crops and approvals, unless this is a
// withdrawal from that very spread.
pub fn keeps_locked_spreads(before: [Spread], after: [Spread], command: Command) -> Bool {
  every at, spread in before {
    is_withdrawal = command is :withdraw(_, number) and number == at + 1
    is_held = spread.partner1_approves and spread.partner2_approves and not is_withdrawal
    not is_held or (at < after.size and after[at] == spread)
  }
}

// A spread has a partner's approval only if it's unchanged, and either it had that approval already
// or the partner has just named its number and version.
pub fn forges_no_approval(
  partner: Partner,
  before: [Spread],
  after: [Spread],
  command: Command,
) -> Bool {
  every at, spread in after {
    not approves(partner, spread)
      or (at < before.size
        and before[at].layout == spread.layout
        and before[at].version == spread.version
        and (approves(partner, before[at]) or command == :approve(partner, at + 1, spread.version)))
  }
}

// A spread that still has its layout keeps a partner's approval, unless that partner has just
// withdrawn from it.
pub fn loses_no_approval(
  partner: Partner,
  before: [Spread],
  after: [Spread],
  command: Command,
) -> Bool {
  every at, spread in after {
    was_approved =
      at < before.size and before[at].layout == spread.layout and approves(partner, before[at])
    not was_approved or approves(partner, spread) or command == :withdraw(partner, at + 1)
  }
}

fn approves(partner: Partner, spread: Spread) -> Bool {
  if partner is :partner1 { spread.partner1_approves } else { spread.partner2_approves }
}

spec fn either_approves(spread: Spread) -> Bool {
  spread.partner1_approves or spread.partner2_approves
}

// A mark of the faces that a picture already has leaves every approved spread exactly as it is.
pub spec fn same_faces_cost_nothing(before: Album, after: Album, command: Command) -> Bool {
  :select(:mark(name, faces)) = command else return true
  card = before.selection.cards.get(before.selection.meaning(name)) else return true
  not are_same_faces(card.picture.faces, faces)
    or keeps_every_approval(before.spreads, after.spreads)
}

pub spec fn keeps_every_approval(before: [Spread], after: [Spread]) -> Bool {
  every at, spread in before {
    if either_approves(spread) { after.get(at) == spread }
  }
}

// A new layout's crops keep their margins. It never replaces an approved one for its crops alone,
// unless that's the spread whose number is `withdrawn`.
pub spec fn changes_crops_safely(before: [Spread], after: [Spread], withdrawn: Int?) -> Bool {
  every at, spread in after {
    if at >= before.size or before[at].layout != spread.layout {
      was_approved = at < before.size and either_approves(before[at]) and withdrawn != at + 1
      spread.layout.has_margins()
        and not (was_approved and are_arranged_alike(before[at].layout, spread.layout))
    }
  }
}

// The two have the same template, and the same pictures in the same frames.
pub spec fn are_arranged_alike(one: Layout, other: Layout) -> Bool {
  one.template == other.template
    and one.placements.size == other.placements.size
    and every at in 0..one.placements.size {
      (mine, theirs) = (one.placements[at], other.placements[at])
      mine.picture == theirs.picture and mine.frame == theirs.frame
    }
}

// A partner's opinion of a picture, such as a veto, changes only by their command.
pub fn keeps_opinions(
  partner: Partner,
  before: Selection,
  after: Selection,
  command: Command,
) -> Bool {
  asked: (Text, Opinion)? = if command is :select(:judge(name, judge, opinion))
      and judge == partner {
    (before.directory().name_for(name), opinion)
  } else {
    none
  }

  keeps_earlier = before.cards.all((name, card) => {
    may_become(name, opinion_on(card, partner), opinion_in(after, partner, name), asked)
  })

  keeps_earlier and after.cards.all((name, card) => {
    opinion_on(card, partner) is :neutral
      or may_become(name, opinion_in(before, partner, name), opinion_on(card, partner), asked)
  })
}

fn may_become(name: Str, was: Opinion, now: Opinion, asked: (Text, Opinion)?) -> Bool {
  now == was or (asked is some((judged, opinion)) and judged == name and opinion == now)
}

// Nobody has an opinion of a picture that isn't on the table.
pub fn opinion_in(selection: Selection, partner: Partner, name: Str) -> Opinion {
  opinion_on(selection.cards.get(name) else return :neutral, partner)
}

fn opinion_on(card: Card, partner: Partner) -> Opinion {
  if partner is :partner1 { card.partner1 } else { card.partner2 }
}

// The pictures, their order, the designs and the page limit are as they were, but for what the
// command asks.
pub spec fn keeps_other_edits(before: Album, after: Album, command: Command) -> Bool {
  limit = if command is :limit(asked) { asked } else { before.spread_limit }
  after.spread_limit == limit
    and if command is :select(change) {
      follows_edit(before.selection, change, after.selection)
    } else {
      identical(after.selection, before.selection)
    }
}

// The revision goes up, and it's the version of every spread that has a new layout.
pub fn reuses_no_version(before: Album, after: Album) -> Bool {
  after.revision > before.revision and every at, spread in after.spreads {
    if at < before.spreads.size and before.spreads[at].layout == spread.layout {
      spread.version == before.spreads[at].version
    } else {
      spread.version == after.revision
    }
  }
}

// The albums that a server has had, from its first start.
spec fn is_history(albums: [Album]) -> Bool {
  albums.size > 0
    and albums[0].spreads.is_empty()
    and every at in 1..albums.size { reuses_no_version(albums[at - 1], albums[at]) }
}

// However many changes lie between two albums, a spread's number and version mean the same layout
// in both. So an approval that names them is of what the partner saw.
pub proof fn a_version_has_one_layout(albums: [Album], seen: Size, now: Size) {
  require is_history(albums), seen <= now < albums.size
  claim every at, spread in albums[now].spreads {
    if albums[seen].spreads.get(at) is some(earlier) and earlier.version == spread.version {
      earlier.layout == spread.layout
    }
  }

  no_version_is_ahead(albums, seen)
  old_versions_were_there(albums, seen, now)
}

proof fn no_version_is_ahead(albums: [Album], now: Size) {
  require is_history(albums), now < albums.size
  claim every spread in albums[now].spreads { spread.version <= albums[now].revision }

  if now > 0 { no_version_is_ahead(albums, now - 1) }
}

proof fn old_versions_were_there(albums: [Album], seen: Size, now: Size) {
  require is_history(albums), seen <= now < albums.size
  claim albums[seen].revision <= albums[now].revision
  claim every at, spread in albums[now].spreads {
    if spread.version <= albums[seen].revision {
      at < albums[seen].spreads.size and albums[seen].spreads[at].layout == spread.layout
    }
  }

  if seen < now { old_versions_were_there(albums, seen, now - 1) }
}
