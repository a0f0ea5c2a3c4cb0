// What a command may do to the spreads. These compare the album before and after it, and share no
// code with the commands.
import ./album { Command }
import ./people { Partner }
import ./spread { Spread }

// A spread that both partners approved stays on its pages, with the same pictures, crops and
// approvals, unless this is a withdrawal from that very spread.
pub fn keeps_approved_spreads(before: [Spread], after: [Spread], command: Command) -> Bool {
  every at, spread in before {
    is_withdrawal = command is :withdraw(_, number) and number == at + 1
    is_held = spread.partner1_approves and spread.partner2_approves and not is_withdrawal
    not is_held or (at < after.size and after[at] == spread)
  }
}

// A spread has a partner's approval only if it's unchanged, and either it had that approval already
// or the partner has just named its number and version.
pub fn forges_no_approval(
  partner: Partner,
  before: [Spread],
  after: [Spread],
  command: Command,
) -> Bool {
  every at, spread in after {
    not spread.is_approved_by(partner)
      or (at < before.size
        and before[at].layout == spread.layout
        and before[at].version == spread.version
        and (before[at].is_approved_by(partner)
          or command == :approve(partner, at + 1, spread.version)))
  }
}

// A spread that still has its layout keeps a partner's approval, unless that partner has just
// withdrawn from it.
pub fn loses_no_approval(
  partner: Partner,
  before: [Spread],
  after: [Spread],
  command: Command,
) -> Bool {
  every at, spread in after {
    was_approved =
      at < before.size and before[at].layout == spread.layout and before[at].is_approved_by(partner)
    not was_approved or spread.is_approved_by(partner) or command == :withdraw(partner, at + 1)
  }
}
