// What's saved, and the rules that every saved change has to keep, whichever code makes it.
import server/saved_state
import server/store
import ./album { Album, Command }
import ./people { Partner }
import ./plans { no_pictures_have_no_merit }
import ./promises {
  adds_no_namesake, changes_crops_safely, forges_no_approval, keeps_designs, keeps_locked_spreads,
  keeps_opinions, keeps_other_edits, loses_no_approval, reuses_no_version, same_faces_cost_nothing,
}

// The album is saved whole, since its size is limited and an edit can touch any part of it.
pub type State {
  pub readonly album: Album = Album(),
  last_command: Command? = none,  // tells the rules who, if anyone, approved or withdrew
}

pub State is store.Tables

pub fn State.apply(edit self, command: Command) {
  @album.apply(command)
  @last_command = command
}

pub State is saved_state.Stored {
  fn rules(before: State, after: State, edit tx: saved_state.Tx) {
    kept_command = tx.keeps_rule("a change has a command", after.last_command is not none)
    proved require kept_command
    command = after.last_command else return
    was = before.album
    now = after.album

    kept_versions = tx.keeps_rule("no version is used again", reuses_no_version(was, now))
    proved require kept_versions

    kept_spreads = tx.keeps_rule(
      "a locked spread stays",
      keeps_locked_spreads(was.spreads, now.spreads, command),
    )
    proved require kept_spreads

    kept_approvals = tx.keeps_rule(
      "only a partner can give or withdraw their approval",
      Partner.all.all(partner => {
        forges_no_approval(partner, was.spreads, now.spreads, command)
          and loses_no_approval(partner, was.spreads, now.spreads, command)
      }),
    )
    proved require kept_approvals

    kept_opinions = tx.keeps_rule(
      "only a partner can change their opinion",
      Partner.all.all(partner => {
        keeps_opinions(partner, was.selection, now.selection, command)
      }),
    )
    proved require kept_opinions

    // These are proved, and never run.
    if not tx.skips_proof {
      proved require keeps_other_edits(was, now, command)
      proved require keeps_designs(was.selection, now.selection, command)
      proved require same_faces_cost_nothing(was, now, command)
      proved require changes_crops_safely(was.spreads, now.spreads, command.withdrawn_spread())
      proved require adds_no_namesake(was.selection, now.selection)
      proved require if was.is_laid_out() { now.is_laid_out() }
    }
  }
}

pub proof fn a_new_album_is_laid_out() {
  claim State {}.album.is_laid_out()

  no_pictures_have_no_merit(State {}.album.spread_limit)
}

pub const database = saved_state.Database<State>.new()
