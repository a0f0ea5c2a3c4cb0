// These tests run the real main on a simulated network, disk and clock.
import tasks
import server/scenarios {
  checkpoint, power_loss, send_sigterm, set_disk_fault, start, wait, write_bytes,
}
import ./client { client_after, lines_of, spreads_in }
import ./samples { hanbok, palace }
import ./scenes/books {
  choose_portraits, earlier_frame, slid_frame, with_approved_book, with_earlier_album, with_seventy,
}
import ./scenes/steps {
  accepted, everyone, greeting, outcome, receive, send, skip_updates, token_of, with_table,
}

with scenarios

test "everyone is sent an edit, and only what it changed" {
  with_table(() => {
    expect outcome("photographer", "ADD gate 6000x4000 hanbok") == "OK 1"
    skip_updates()

    update =
      "UPDATE 2\nPICTURE river 4000x6000 dress neutral neutral 500x600+900+800\nPAGES 0 200\nEND\n"
    expect send("photographer", "ADD river 4000x6000 dress 500x600+900+800") == "{update}OK 2\n"
    expect receive("partner1") == update and receive("partner2") == update
  })
}

test "everyone is sent the order, the opinions and removals" {
  with_table(() => {
    for line in ["ADD a 30x20 suit", "ADD b 30x20 suit", "CHOOSE a", "CHOOSE b"] {
      expect outcome("photographer", line).starts_with("OK")
    }

    expect send("partner1", "MOVE b BEFORE a").contains("UPDATE 5\nORDER b a\n")
    expect send("partner2", "VETO b").contains("UPDATE 6\nPICTURE b 30x20 suit neutral veto\n")
    expect send("partner2", "DROP a").starts_with("UPDATE 7\nORDER b\n")
    expect send("partner2", "REMOVE a").starts_with("UPDATE 8\nREMOVED a\n")
  })
}

test "everyone is sent the spreads that changed, and the page count" {
  with_table(() => {
    choose_portraits("abcdef")
    update = """
      UPDATE 13
      ORDER a b c d f e
      SPREAD 2 13 pair+portrait
      FRAME d 128x192+17+54 4000x6000+0+0
      FRAME f 128x192+155+54 4000x6000+0+0
      FRAME e 180x270+360+15 4000x6000+0+0
      PAGES 4 200
      END

      """
    expect send("partner1", "MOVE f BEFORE e") == "{update}OK 13\n"
    expect receive("partner2") == update and receive("photographer") == update
  })
}

test "everyone is told of a favorite that doesn't fit" {
  with_table(() => {
    faces = "400x400+0+900 400x400+4300+900 400x400+8600+900"
    expect outcome("photographer", "ADD guests 9000x3000 hanbok {faces}") == "OK 1"
    expect outcome("photographer", "CHOOSE guests") == "OK 2"

    ending = """
      PAGES 0 200
      UNPLACED guests faces
      NOTE guests faces this favorite is left out because every frame would cut a face or put one in the fold
      END

      """
    expect send("partner1", "FAVOR guests").ends_with("{ending}OK 3\n")
    expect receive("partner2").ends_with(ending) and receive("photographer").ends_with(ending)
  })
}

// Whichever comes first, the second approval or the move, the other has to be refused.
test "an approval that races with a move never locks a spread that the partner didn't see" {
  with_table(() => {
    choose_portraits("abc")
    expect outcome("partner1", "APPROVE 1 6") == "OK 7"
    lines = [("partner2", "APPROVE 1 6"), ("photographer", "MOVE c BEFORE a")]
    replies = simulate(only: [], () => tasks.map(lines, ((person, line)) => outcome(person, line)))

    if replies[0] == "OK 8" {
      expect replies[1] == "ERR locked"
      expect greeting("later").contains("SPREAD 1 6 portrait+pair partner1 partner2\nFRAME a ")
    } else {
      expect replies == ["ERR stale", "OK 8"]
      expect greeting("later").contains("SPREAD 1 8 portrait+pair\nFRAME c ")
    }
  })
}

test "whatever fails, a confirmed approval is kept" {
  with_table(() => {
    choose_portraits("a")
    expect outcome("partner1", "APPROVE 1 2") == "OK 3"
    reply = simulate(() => outcome("partner2", "APPROVE 1 2"))

    album = greeting("later")
    was_saved = album.contains(" partner1 partner2\nFRAME a ")
    was_dropped = album.contains(" partner1\nFRAME a ")
    expect was_saved or (was_dropped and reply != "OK 4")
    if reply == "ERR unsaved" { expect was_dropped }
  })
}

test "a stranger sees nothing and changes nothing" {
  with_table(() => {
    first_line = each("HELLO a-guess-at-a-long-token", "HELLO", "ADD gate 30x20 hanbok", "FAVOUR a")
    reply = write_bytes("stranger", "{first_line}\nADD gate 30x20 hanbok\n", 1s)
    expect reply.bytes() == "ERR token begin with HELLO and a valid token\n" and reply.is_closed()
    expect receive("partner1") == ""
  })
}

const unknown_reply = "ERR unknown there's no such command\n"

test "a typo or a second HELLO is refused, and the next line is run for the same person" {
  with_table(() => {
    expect outcome("partner1", "ADD a 6000x4000 o") == "OK 1"
    reply = write_bytes("partner1", "FAVOUR a\nHELLO {token_of("partner2")}\nFAVOR a\n", 1s)
    text = reply.bytes().utf8_lossy()
    expect text.starts_with(
      "{unknown_reply.repeat(2)}UPDATE 2\nPICTURE a 6000x4000 o favor neutral\n"
    )
    expect text.ends_with("END\nOK 2\n") and not reply.is_closed()
  })
}

type Printable = u8 where '!' <= it <= '~'

test "no mistyped command word changes anything, or signs anyone out" (
  place: u8,
  stray: Printable,
) {
  with_table(() => {
    choose_portraits("a")
    for line in [
      "ADD b 30x20 o", "DROP a", "VETO a", "APPROVE 1 2", "PAGES 2", "FITS a", "HELLO x",
    ] {
      at = Int(place) % (line.find_or_end(' ') + 1)
      for person in everyone {
        expect send(person, "{line[..at]}{Char(stray)}{line[at..]}") == unknown_reply
      }
    }

    expect everyone.all(person => outcome(person, "FITS a") == "OK 2")
  })
}

test "a blank line or a bad argument is refused, and the connection stays open" {
  with_table(() => {
    expect outcome("partner1", each("", "MOVE a")) == "ERR syntax"
    expect outcome("partner1", "PAGES 40\r") == "OK 1"
  })
}

test "a picture whose outfit was left out is refused, so that its first face isn't lost" {
  with_table(() => {
    expect outcome("photographer", "ADD palace 6000x4000 400x400+2800+1000") == "ERR syntax"
    expect receive("partner1") == ""
  })
}

test "a mistyped face can't pass for an outfit, though other words may have a plus sign" {
  with_table(() => {
    for outfit in [
      "hanbok400x400+2800+1000",
      "400X400+2800+1000",
      "400×400+2800+1000",
      "400x400+2800+1000,",
      "400x400+2800",
    ] {
      expect outcome("partner1", "ADD palace 6000x4000 {outfit}") == "ERR syntax"
    }

    expect everyone.all(person => receive(person) == "")
    expect outcome("partner1", "ADD 1+2 6000x4000 gown+veil") == "OK 1"
    expect outcome("partner1", "ADD b 6000x4000 look2+veil") == "OK 2"
    expect outcome("partner1", "ADD c 6000x4000 4x6") == "OK 3"
  })
}

test "someone who only watches stays connected, and doesn't delay a shutdown" {
  with_table(() => {
    wait(3h)
    expect outcome("photographer", "ADD gate 30x20 hanbok") == "OK 1"
    expect receive("partner1").starts_with("UPDATE 1\n")

    since = checkpoint()
    send_sigterm()
    expect since.exit_codes() == [0] and checkpoint().at - since.at < 1000
  })
}

test "when everyone adds the same name at once, one of them succeeds" {
  with_table(() => {
    replies = simulate(only: [], () => {
      tasks.map(everyone, person => outcome(person, "ADD gate 30x20 {person}"))
    })

    expect replies.sorted() == ["ERR exists", "ERR exists", "OK 1"]
  })
}

test "when everyone edits at once, they all end up with the album that's saved" {
  with_table(() => {
    choose_portraits("abcdef")
    opening = greeting("watcher")
    scripts: List<(Text, List<Text>)> = [
      ("partner1", ["APPROVE 1 10", "VETO e", "WITHDRAW 1"]),
      ("partner2", ["APPROVE 1 10", "FAVOR e", "PAGES 2"]),
      ("photographer", ["MOVE c BEFORE a", "ADD g 30x20 suit", "CHOOSE g"]),
    ]
    expect opening.contains("SPREAD 1 10 ")
    streams = simulate(only: [], () => tasks.map(scripts, ((person, lines)) => {
      lines.map(line => send(person, line)).join("")
    }))

    rests = everyone.map(person => receive(person)) + [receive("watcher")]
    power_loss()
    start([])
    album = greeting("after")
    saved = client_after(album)
    saved.check_rules()
    for at, rest in rests {
      expect client_after("{opening}{streams.get(at) else ""}{rest}") == saved
    }

    // Each confirmed edit has a revision of its own, and the last of those is the saved one.
    confirmed = streams.join("").lines().filter_map(line => (try line.strip_prefix("OK ")).to_int())
    expect confirmed.sorted() == List.filled_by(confirmed.size, at => 13 + at)
    expect album.starts_with("UPDATE {12 + confirmed.size}\n")
    expect saved.pictures["e"].contains(" veto favor ") and saved.order.has("g")
  })
}

test "nobody can give or withdraw another's approval, and approvals outlast a restart" {
  with_table(() => {
    choose_portraits("a")
    expect outcome("partner1", "APPROVE 1 2") == "OK 3"
    expect outcome("partner2", "WITHDRAW 1") == "ERR unapproved"
    for line in ["APPROVE 1 2", "WITHDRAW 1", "VETO a"] {
      expect outcome("photographer", line) == "ERR partners"
    }

    expect outcome("partner2", "APPROVE 1 2") == "OK 4"
    power_loss()
    start([])
    expect send("back", "HELLO {token_of("partner2")}").contains(" partner1 partner2\nFRAME a ")
    expect outcome("back", "DROP a") == "ERR locked"
    expect send("back", "WITHDRAW 1").contains("SPREAD 1 2 blank+portrait partner1\nFRAME a ")
  })
}

test "a confirmed picture survives a power failure" {
  with_table(() => {
    expect outcome("photographer", "ADD gate 6000x4000 hanbok") == "OK 1"
    power_loss()
    start([])
    expect greeting("after").contains("PICTURE gate 6000x4000 hanbok")
  })
}

test "an edit that can't be saved isn't shown to anyone" {
  with_table(() => {
    set_disk_fault(:full)
    expect outcome("photographer", "ADD gate 30x20 hanbok") == "ERR unsaved"
    expect receive("partner1") == ""

    set_disk_fault(:ok)
    expect outcome("photographer", "ADD gate 30x20 hanbok") == "OK 1"
  })
}

test "a favor leaves one partner's approved spreads as they are" {
  with_approved_book(() => {
    update = send("partner2", "FAVOR p1")
    expect spreads_in(update) == [] and update.ends_with("PAGES 6 200\nEND\nOK 13\n")
  })
}

test "a drop spares the approved spreads after it, and so does a withdrawal" {
  with_approved_book(() => {
    update = send("partner2", "DROP p1")
    expect spreads_in(update) == ["1 v13: p2 p3"] and update.contains("PAGES 6 200\n")
    expect outcome("partner2", "APPROVE 2 9") == "OK 14"
    expect spreads_in(send("partner2", "WITHDRAW 2")) == ["2 v9 partner1: p4 p5 p6"]
  })
}

test "one more picture gets a new spread, to spare the approved ones" {
  with_approved_book(() => {
    expect outcome("partner2", "ADD p9 6000x4000 hanbok") == "OK 13"
    update = send("partner2", "CHOOSE p9")
    expect spreads_in(update) == ["4 v14: p9"] and update.contains("PAGES 8 200\n")
  })
}

test "a move spares the approved spread that it passes over" {
  with_approved_book(() => {
    update = send("partner2", "MOVE p8 BEFORE p1")
    expect spreads_in(update) == ["1 v13: p8 p1 p2 p3", "3 v13: p7"]
  })
}

test "a page limit spares an approved spread, unless that would leave a picture out" {
  with_approved_book(() => {
    shorter = send("partner2", "PAGES 4")
    expect spreads_in(shorter) == ["2 v13: p4 p5 p6 p7 p8"] and shorter.contains("PAGES 4 4\nEND\n")
    shortest = send("partner2", "PAGES 2")
    expect spreads_in(shortest) == ["1 v14: p1 p2 p3 p4 p5 p6 p7 p8"]
    expect shortest.contains("PAGES 2 2\nEND\n")
  })
}

test "an approved spread gives up pictures so that no spread is blank" {
  with_approved_book(() => {
    for n in 1..=3 { expect outcome("partner2", "DROP p{n}") == "OK {12 + n}" }
    spreads = spreads_in(greeting("later"))
    expect spreads[..2] is ["1 v15: p4", "2 v15: p5 p6"] | ["1 v15: p4 p5", "2 v15: p6"]
    expect spreads[2..] == ["3 v9 partner1: p7 p8"]
  })
}

test "a typed name finds the picture that was added from a Mac's file name" {
  with_table(() => {
    expect outcome("photographer", "ADD {palace.from_mac} 6000x4000 hanbok") == "OK 1"
    expect outcome("photographer", "CHOOSE {palace.from_mac}") == "OK 2"
    update = send("partner1", "VETO {palace.typed}")
    expect update.ends_with("UNPLACED {palace.from_mac} vetoed\nEND\nOK 3\n")
    expect not update.contains(palace.typed)
    expect outcome("partner1", "MOVE {palace.typed} BEFORE {palace.from_mac}") == "ERR itself"
    expect outcome("partner1", "ADD {palace.typed} 6000x4000 hanbok") == "ERR exists"

    power_loss()
    start([])
    expect greeting("after").contains("PICTURE {palace.from_mac} 6000x4000 hanbok veto neutral\n")
    expect outcome("after", "ADD {palace.typed} 6000x4000 hanbok") == "ERR exists"
  })
}

test "the limit of 100 bytes is on a name as it's added" {
  with_table(() => {
    expect outcome("photographer", "ADD {palace.from_mac.repeat(33)} 30x20 suit") == "ERR syntax"
    expect outcome("photographer", "ADD {palace.typed.repeat(33)} 30x20 suit") == "OK 1"
    expect outcome("photographer", "CHOOSE {palace.from_mac.repeat(33)}") == "OK 2"
  })
}

test "two spellings of an outfit don't part two pictures" {
  with_table(() => {
    expect send("photographer", "ADD a 6000x4000 {hanbok.from_mac}")
      .contains(" a 6000x4000 {hanbok.from_mac} ")
    expect send("photographer", "ADD b 6000x4000 {hanbok.typed}")
      .contains(" b 6000x4000 {hanbok.typed} ")
    update = send("photographer", "CHOOSE a b")
    expect spreads_in(update) == ["1 v3: a b"] and update.contains(" landscape+landscape\n")
  })
}

test "a crop slides to keep faces from the top and bottom of the paper, and never shrinks for it" {
  with_table(() => {
    _ = accepted("partner1", "ADD p 6000x4000 o 400x400+1000+600 400x400+4000+3000")
    for (line, y) in [
      ("CHOOSE p", 550),
      ("MARK p 400x400+1000+600 400x400+4000+3140", 570),
      ("MARK p 400x400+1000+0", 0),
    ] {
      expect accepted("partner1", line).contains(" bleed\nFRAME p 600x300+0+0 6000x3000+0+{y}\n")
    }
  })
}

test "a crop takes a face across the fold to clear the paper's side, but not the frame's" {
  with_table(() => {
    faces = "200x200+1000+1000 270x270+3610+1000 200x200+4800+1000"
    for line in ["ADD w 8000x3000 o {faces}", "CHOOSE w"] { _ = accepted("partner1", line) }
    expect lines_of("FRAME", accepted("partner1", "DESIGN wide+blank w"))
      == ["w 450x300+0+0 4500x3000+510+0"]
  })
}

test "a saved spread keeps its crop for as long as either partner approves it" {
  (name, approvers) = each(("edge-approved", "partner1"), ("edge-locked", "partner1 partner2"))
  with_earlier_album(name, () => {
    expect greeting("first").contains("SPREAD 1 2 bleed {approvers}\n{earlier_frame}")
    expect lines_of("SPREAD", accepted("partner1", "PAGES 200")) == []

    _ = accepted("partner2", "APPROVE 1 2")
    expect accepted("partner1", "WITHDRAW 1").contains("SPREAD 1 2 bleed partner2\n{earlier_frame}")
  })
}

test "a saved spread that nobody approved gets the new crop at the next reflow" {
  with_earlier_album("edge-unapproved", () => {
    _ = accepted("partner1", "ADD q 6000x4000 o")
    expect greeting("first").contains("SPREAD 1 2 bleed\n{earlier_frame}")
    expect accepted("partner1", "PAGES 200").contains("SPREAD 1 4 bleed\n{slid_frame}")
  })
}

test "withdrawing the only approval mends a book that was stretched to spare it" {
  with_seventy(() => {
    _ = accepted("partner1", "APPROVE 17 71")
    expect lines_of("PAGES", accepted("partner1", "SORT gown casual hanbok")) == ["64 200"]
    skip_updates()

    update = send("partner1", "WITHDRAW 17")
    expect lines_of("UPDATE", update) == ["74"] and lines_of("PAGES", update) == ["46 200"]
    for person in everyone[1..] { expect "{receive(person)}OK 74\n" == update }
    expect lines_of("SPREAD", accepted("partner1", "PAGES 200")) == []
  })
}

test "a withdrawal spares the other approvals, and a spread that comes out the same keeps its version" {
  with_seventy(() => {
    for number in [1, 17] { _ = accepted("partner1", "APPROVE {number} 71") }
    update = send("partner1", "WITHDRAW 17")
    expect lines_of("SPREAD", update) == ["17 71 landscape+stack"] and update.ends_with("OK 74\n")
    expect spreads_in(greeting("later"))[0].starts_with("1 v71 partner1:")
  })
}

test "a saved spread gets the new crop as soon as its only approval is withdrawn" {
  with_earlier_album("edge-approved", () => {
    expect accepted("partner1", "WITHDRAW 1").contains("SPREAD 1 4 bleed\n{slid_frame}")
  })
}

test "marking the same faces in another order, or one of them twice, keeps an approval" {
  with_table(() => {
    (one, other) = ("400x400+1000+1000", "400x400+4000+1000")
    for line in ["ADD a 6000x4000 o {one} {other}", "CHOOSE a", "APPROVE 1 2"] {
      _ = accepted("partner1", line)
    }

    for (faces, revision) in [("{other} {one}", 4), ("{one} {other} {other}", 5)] {
      expect accepted("photographer", "MARK a {faces}")
        == "UPDATE {revision}\nPAGES 2 200\nEND\nOK {revision}\n"
    }

    expect lines_of("SPREAD", accepted("photographer", "MARK a {other}")) == ["1 6 bleed"]
  })
}

test "marking the same faces is still refused for too many, or for a spread that both approved" {
  with_earlier_album("edge-locked", () => {
    (line, face) = ("MARK p 400x400+4000+3000", " 400x400+1000+600")
    expect outcome("photographer", "{line}{face.repeat(50)}") == "ERR faces"
    expect outcome("photographer", "{line}{face}") == "ERR locked"
  })
}

test "marking the same faces still reflows the album" {
  with_earlier_album("edge-unapproved", () => {
    expect accepted("photographer", "MARK p 400x400+4000+3000 400x400+1000+600")
      == "UPDATE 3\nSPREAD 1 3 bleed\n{slid_frame}PAGES 2 200\nEND\nOK 3\n"
  })
}
