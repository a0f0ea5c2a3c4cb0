// The albums that scenes start from.
import ./steps { accepted, greeting, outcome, receive, send, skip_updates, with_table }
import ../client { spreads_in }

// Adds a 2:3 picture for each letter of `names`, and chooses it.
pub fn choose_portraits(names: Str) {
  for name in names.chars {
    expect outcome("photographer", "ADD {name} 4000x6000 hanbok 800x800+1600+1200")
      .starts_with("OK")
    expect outcome("photographer", "CHOOSE {name}").starts_with("OK")
  }

  skip_updates()
}

// p1 to p8 are on three spreads of version 9.
pub fn with_book(scenario: fn()) {
  with_table(() => {
    for n in 1..=8 {
      expect outcome("photographer", "ADD p{n} 6000x4000 hanbok") == "OK {n}"
    }

    expect outcome("photographer", "CHOOSE p1 p2 p3 p4 p5 p6 p7 p8") == "OK 9"
    skip_updates()
    scenario()
  })
}

// The same, where partner1 has approved them all.
pub fn with_approved_book(scenario: fn()) {
  with_book(() => {
    for n in 1..=3 { expect outcome("partner1", "APPROVE {n} 9") == "OK {9 + n}" }
    expect spreads_in(greeting("first"))
      == ["1 v9 partner1: p1 p2 p3", "2 v9 partner1: p4 p5 p6", "3 v9 partner1: p7 p8"]
    _ = receive("partner2")
    scenario()
  })
}

// Seven pictures in three outfits, each on a spread of its own.
pub fn with_outfits(scenario: fn()) {
  with_table(() => {
    for (outfit, count) in [("hanbok", 3), ("gown", 2), ("casual", 2)] {
      for n in 1..=count {
        _ = accepted("photographer", "ADD {outfit[..1]}{n} 6000x4000 {outfit}")
      }
    }

    update = accepted("photographer", "CHOOSE h1 g1 c1 h2 g2 c2 h3")
    expect update.ends_with("PAGES 14 200\nEND\nOK 8\n")
    skip_updates()
    scenario()
  })
}

// 70 pictures in three outfits are on 23 spreads of version 71.
pub fn with_seventy(scenario: fn()) {
  with_table(() => {
    var names = List<Text>()
    for (outfit, count) in [("hanbok", 28), ("gown", 21), ("casual", 21)] {
      for n in 1..=count {
        name = "{outfit[..1]}{n}"
        names.push(name)
        expect outcome("partner1", "ADD {name} 6000x4000 {outfit}") == "OK {names.size}"
      }
    }

    expect send("partner1", "CHOOSE {names.join(" ")}").ends_with("PAGES 46 200\nEND\nOK 71\n")
    scenario()
  })
}

// Journals that the build of 2d5771f saved. Those named "edge" have the picture p alone, with a
// face on the top edge of spread 1, whose version is 2.
const earlier_albums = embed "../earlier/"
pub const earlier_frame = "FRAME p 600x300+0+0 6000x3000+0+600\n"
pub const slid_frame = "FRAME p 600x300+0+0 6000x3000+0+550\n"

pub fn with_earlier_album(name: Str, scenario: fn()) {
  saved = earlier_albums.first_where(each => each.0 == "{name}.bin") else panic("it's embedded")
  with_table([("data/state.1", saved.1)], scenario)
}
