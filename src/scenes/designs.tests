// Scenes of FITS, DESIGN and RELEASE, and of what other edits do to a design.
import tasks
import server/scenarios { power_loss, start }
import ../client { client_after, lines_of, outline_of, spreads_in }
import ../samples { palace }
import ./books { with_approved_book, with_book }
import ./steps { accepted, everyone, greeting, outcome, receive, send, skip_updates }

with scenarios

test "FITS tells only its sender which templates hold the pictures, chosen or not" {
  with_book(() => {
    expect outcome("photographer", "DROP p8") == "OK 10"
    skip_updates()
    sender = each(everyone)
    expect send(sender, "FITS p1 p2 p3 p4 p5 p6 p7 p8") == "FITS grid+grid\nOK 10\n"
    expect send(sender, "fits p1 p2 p3 p4 p5 p6 p7") == "FITS\nOK 10\n"
    expect everyone.all(person => receive(person) == "")
  })
}

test "FITS needs different pictures that are on the table, in any spellings" {
  with_book(() => {
    expect outcome("photographer", "FITS") == "ERR syntax"
    expect outcome("photographer", "FITS p1 p1") == "ERR itself"
    expect outcome("photographer", "FITS p9") == "ERR missing"

    expect outcome("photographer", "ADD {palace.from_mac} 6000x4000 hanbok") == "OK 10"
    expect outcome("photographer", "FITS p1 {palace.typed}") == "OK 10"
    expect outcome("photographer", "FITS {palace.typed} p1 {palace.from_mac}") == "ERR itself"
  })
}

test "a design gives a picture a whole spread, which flows with the others and outlasts a restart" {
  with_book(() => {
    update = accepted("photographer", "DESIGN bleed p4")
    frame = " bleed\nFRAME p4 600x300+0+0 6000x3000+0+500\nSPREAD "
    expect update.contains(frame) and lines_of("ORDER", update) == []
    expect update.ends_with("\nDESIGN bleed p4\nEND\nOK 10\n")
    for partner in everyone[..2] { expect "{receive(partner)}OK 10\n" == update }
    expect outline_of(greeting("first")).replace("|", " ") == "p1 p2 p3 p4 p5 p6 p7 p8"

    _ = accepted("partner1", "FAVOR p5")
    for n in 1..=3 { _ = accepted("photographer", "DROP p{n}") }
    album = greeting("before")
    expect album.contains(frame) and outline_of(album).starts_with("p4|")
    expect lines_of("DESIGN", album) == ["bleed p4"]

    power_loss()
    start([])
    expect greeting("after") == album
  })
}

test "a design's pictures move together, until a new design takes one of them" {
  with_book(() => {
    for (line, order) in [
      ("DESIGN landscape+landscape p6 p2", "p1 p3 p4 p5 p6 p2 p7 p8"),
      ("MOVE p2 BEFORE p1", "p6 p2 p1 p3 p4 p5 p7 p8"),
    ] {
      expect lines_of("ORDER", accepted("photographer", line)) == [order]
    }

    expect outline_of(greeting("first")).starts_with("p6 p2|")
    expect lines_of("ORDER", accepted("photographer", "MOVE p8 AFTER p6"))
      == ["p6 p2 p8 p1 p3 p4 p5 p7"]
    expect outcome("photographer", "MOVE p6 AFTER p2") == "ERR itself"

    update = accepted("photographer", "DESIGN bleed p2")
    expect lines_of("ORDER", update) == [] and lines_of("DESIGN", update) == ["bleed p2"]
    expect outline_of(greeting("later")).starts_with("p6|p2|")
  })
}

test "when pages are short, a design comes after favorites and ahead of other pictures" {
  with_book(() => {
    _ = accepted("photographer", "DESIGN landscape+landscape p4 p5")
    short = accepted("photographer", "PAGES 2")
    expect outline_of(greeting("first")) == "p4 p5"
    expect lines_of("UNPLACED", short) == [1, 2, 3, 6, 7, 8][..].map(n => "p{n} room")

    favored = accepted("partner1", "FAVOR p1")
    expect spreads_in(favored) == ["1 v12: p1 p2 p3 p6 p7 p8"]
    expect favored.ends_with(
      "PAGES 2 2\nUNPLACED p4 room\nUNPLACED p5 room\nDESIGN landscape+landscape p4 p5\nEND\nOK 12\n"
    )

    released = accepted("photographer", "RELEASE p5")
    expect spreads_in(released) == ["1 v13: p1 p2 p3 p4 p5 p6 p7 p8"]
    expect lines_of("DESIGN", released) == []
  })
}

test "a veto ends a design for good" {
  with_book(() => {
    _ = accepted("photographer", "DESIGN landscape+landscape p4 p5")
    vetoed = accepted("partner1", "VETO p5")
    expect lines_of("UNPLACED", vetoed) == ["p5 vetoed"] and lines_of("DESIGN", vetoed) == []
    expect outline_of(greeting("first")).contains("p4")
    expect outcome("photographer", "DESIGN bleed p5") == "ERR vetoed"
    expect lines_of("DESIGN", accepted("partner1", "NEUTRAL p5")) == []
    expect outcome("photographer", "RELEASE p4") == "ERR undesigned"
  })
}

test "new faces move a design's crop, and end the design if there's no safe one" {
  with_book(() => {
    _ = accepted("photographer", "DESIGN bleed p4")
    moved = accepted("photographer", "MARK p4 400x400+1000+1000")
    expect lines_of("DESIGN", moved) == ["bleed p4"]
    expect lines_of("FRAME", moved) == ["p4 600x300+0+0 6000x3000+0+0"]

    ended = accepted("photographer", "MARK p4 3000x2000+1500+1000")
    expect lines_of("DESIGN", ended) == [] and outline_of(greeting("first")).contains("p4")
    expect outcome("photographer", "DESIGN bleed p4") == "ERR unfit"
    expect send("photographer", "FITS p4") == "FITS blank+landscape blank+square\nOK 12\n"
  })
}

test "a design keeps the approval of a spread that it matches, and can't change a locked one" {
  with_approved_book(() => {
    same = accepted("photographer", "DESIGN stack+landscape p4 p5 p6")
    expect same == "UPDATE 13\nPAGES 6 200\nDESIGN stack+landscape p4 p5 p6\nEND\nOK 13\n"
    expect outcome("partner2", "APPROVE 2 9") == "OK 14"
    for line in ["RELEASE p4", "DESIGN bleed p5"] {
      expect outcome("photographer", line) == "ERR locked"
    }

    update = accepted("photographer", "DESIGN bleed p1")
    expect lines_of("DESIGN", update) == ["bleed p1", "stack+landscape p4 p5 p6"]
    expect lines_of("SPREAD", update)[0] == "1 15 bleed"
    album = greeting("later")
    expect spreads_in(album)[..2] == ["1 v15: p1", "2 v9 partner1 partner2: p4 p5 p6"]
    expect outline_of(album).replace("|", " ") == "p1 p4 p5 p6 p2 p3 p7 p8"
  })
}

test "a design that's refused changes nothing" {
  with_book(() => {
    for (line, word) in [
      ("DESIGN bleed p1 p2", "template"),
      ("DESIGN blank p1", "template"),
      ("DESIGN BLEED p1", "template"),
      ("DESIGN bleed", "syntax"),
      ("DESIGN landscape+landscape p1 p1", "itself"),
    ] {
      expect outcome("photographer", line) == "ERR {word}"
    }

    expect receive("partner1") == ""
    expect outcome("photographer", "DROP p8") == "OK 10"
    expect outcome("photographer", "DESIGN bleed p8") == "ERR unchosen"
  })
}

test "when everyone designs with the same picture at once, the last design stands alone" {
  with_book(() => {
    designs = ["bleed p4", "square+square p4 p1", "stack+square p8 p4 p2"]
    replies = simulate(only: [], () => {
      tasks.map_index(3, at => outcome(everyone[at], "DESIGN {designs[at]}"))
    })

    expect replies.sorted() == ["OK 10", "OK 11", "OK 12"]
    album = greeting("later")
    expect lines_of("DESIGN", album) == [designs[replies.find("OK 12") else panic("one was last")]]
    client_after(album).check_rules()
  })
}
