// Scenes of giving and withdrawing approvals, and of the edits that have to spare them.
import tasks
import server/scenarios { power_loss, start }
import ../client { lines_of, spreads_in }
import ./books {
  choose_portraits, slid_frame, with_approved_book, with_earlier_album, with_seventy,
}
import ./steps {
  accepted, everyone, greeting, outcome, receive, send, skip_updates, token_of, with_table,
}

with scenarios

test "nobody can give or withdraw another's approval, and approvals outlast a restart" {
  with_table(() => {
    choose_portraits("a")
    expect outcome("partner1", "APPROVE 1 2") == "OK 3"
    expect outcome("partner2", "WITHDRAW 1") == "ERR unapproved"
    for line in ["APPROVE 1 2", "WITHDRAW 1", "VETO a"] {
      expect outcome("photographer", line) == "ERR partners"
    }

    expect outcome("partner2", "APPROVE 1 2") == "OK 4"
    power_loss()
    start([])
    expect send("back", "HELLO {token_of("partner2")}").contains(" partner1 partner2\nFRAME a ")
    expect outcome("back", "DROP a") == "ERR locked"
    expect send("back", "WITHDRAW 1").contains("SPREAD 1 2 blank+portrait partner1\nFRAME a ")
  })
}

test "an approval is the partner's, whichever of their connections repeats or withdraws it" {
  with_table(() => {
    expect outcome("second", "HELLO {token_of("partner1")}") == "OK partner1"
    for line in ["ADD a 6000x4000 o", "CHOOSE a", "APPROVE 1 2"] { _ = accepted("partner1", line) }
    expect lines_of("UPDATE", receive("second")) == ["1", "2", "3"]
    expect send("second", "APPROVE 1 2") == "UPDATE 4\nPAGES 2 200\nEND\nOK 4\n"
    skip_updates()

    update = send("second", "WITHDRAW 1")
    expect lines_of("SPREAD", update) == ["1 2 bleed"] and "{receive("partner1")}OK 5\n" == update
    expect outcome("partner1", "WITHDRAW 1") == "ERR unapproved"
  })
}

test "an approval doesn't pass to another picture that's given the same name" {
  with_table(() => {
    for line in [
      "ADD a 6000x4000 o", "CHOOSE a", "APPROVE 1 2", "DROP a", "REMOVE a", "ADD a 4000x6000 o",
    ] {
      _ = accepted("partner1", line)
    }

    update = send("partner1", "CHOOSE a")
    expect lines_of("SPREAD", update) == ["1 7 blank+portrait"] and update.ends_with("OK 7\n")
    expect lines_of("FRAME", update) == ["a 180x270+360+15 4000x6000+0+0"]
    expect outcome("partner2", "APPROVE 1 2") == "ERR stale"
  })
}

// Whichever comes first, the second approval or the move, the other has to be refused.
test "an approval that races with a move never locks a spread that the partner didn't see" {
  with_table(() => {
    choose_portraits("abc")
    expect outcome("partner1", "APPROVE 1 6") == "OK 7"
    lines = [("partner2", "APPROVE 1 6"), ("photographer", "MOVE c BEFORE a")]
    replies = simulate(only: [], () => tasks.map(lines, ((person, line)) => outcome(person, line)))

    if replies[0] == "OK 8" {
      expect replies[1] == "ERR locked"
      expect greeting("later").contains("SPREAD 1 6 portrait+pair partner1 partner2\nFRAME a ")
    } else {
      expect replies == ["ERR stale", "OK 8"]
      expect greeting("later").contains("SPREAD 1 8 portrait+pair\nFRAME c ")
    }
  })
}

test "a favor leaves one partner's approved spreads as they are" {
  with_approved_book(() => {
    update = send("partner2", "FAVOR p1")
    expect spreads_in(update) == [] and update.ends_with("PAGES 6 200\nEND\nOK 13\n")
  })
}

test "a drop spares the approved spreads after it, and so does a withdrawal" {
  with_approved_book(() => {
    update = send("partner2", "DROP p1")
    expect spreads_in(update) == ["1 v13: p2 p3"] and update.contains("PAGES 6 200\n")
    expect outcome("partner2", "APPROVE 2 9") == "OK 14"
    expect spreads_in(send("partner2", "WITHDRAW 2")) == ["2 v9 partner1: p4 p5 p6"]
  })
}

test "one more picture gets a new spread, to spare the approved ones" {
  with_approved_book(() => {
    expect outcome("partner2", "ADD p9 6000x4000 hanbok") == "OK 13"
    update = send("partner2", "CHOOSE p9")
    expect spreads_in(update) == ["4 v14: p9"] and update.contains("PAGES 8 200\n")
  })
}

test "a move spares the approved spread that it passes over" {
  with_approved_book(() => {
    update = send("partner2", "MOVE p8 BEFORE p1")
    expect spreads_in(update) == ["1 v13: p8 p1 p2 p3", "3 v13: p7"]
  })
}

test "a page limit spares an approved spread, unless that would leave a picture out" {
  with_approved_book(() => {
    shorter = send("partner2", "PAGES 4")
    expect spreads_in(shorter) == ["2 v13: p4 p5 p6 p7 p8"] and shorter.contains("PAGES 4 4\nEND\n")
    shortest = send("partner2", "PAGES 2")
    expect spreads_in(shortest) == ["1 v14: p1 p2 p3 p4 p5 p6 p7 p8"]
    expect shortest.contains("PAGES 2 2\nEND\n")
  })
}

test "an approved spread gives up pictures so that no spread is blank" {
  with_approved_book(() => {
    for n in 1..=3 { expect outcome("partner2", "DROP p{n}") == "OK {12 + n}" }
    spreads = spreads_in(greeting("later"))
    expect spreads[..2] is ["1 v15: p4", "2 v15: p5 p6"] | ["1 v15: p4 p5", "2 v15: p6"]
    expect spreads[2..] == ["3 v9 partner1: p7 p8"]
  })
}

test "withdrawing the only approval mends a book that was stretched to spare it" {
  with_seventy(() => {
    _ = accepted("partner1", "APPROVE 17 71")
    expect lines_of("PAGES", accepted("partner1", "SORT gown casual hanbok")) == ["64 200"]
    skip_updates()

    update = send("partner1", "WITHDRAW 17")
    expect lines_of("UPDATE", update) == ["74"] and lines_of("PAGES", update) == ["46 200"]
    for person in everyone[1..] { expect "{receive(person)}OK 74\n" == update }
    expect lines_of("SPREAD", accepted("partner1", "PAGES 200")) == []
  })
}

test "a withdrawal spares the other approvals, and a spread that comes out the same keeps its version" {
  with_seventy(() => {
    for number in [1, 17] { _ = accepted("partner1", "APPROVE {number} 71") }
    update = send("partner1", "WITHDRAW 17")
    expect lines_of("SPREAD", update) == ["17 71 landscape+stack"] and update.ends_with("OK 74\n")
    expect spreads_in(greeting("later"))[0].starts_with("1 v71 partner1:")
  })
}

test "marking the same faces in another order, or one of them twice, keeps an approval" {
  with_table(() => {
    (one, other) = ("400x400+1000+1000", "400x400+4000+1000")
    for line in ["ADD a 6000x4000 o {one} {other}", "CHOOSE a", "APPROVE 1 2"] {
      _ = accepted("partner1", line)
    }

    for (faces, revision) in [("{other} {one}", 4), ("{one} {other} {other}", 5)] {
      expect accepted("photographer", "MARK a {faces}")
        == "UPDATE {revision}\nPAGES 2 200\nEND\nOK {revision}\n"
    }

    expect lines_of("SPREAD", accepted("photographer", "MARK a {other}")) == ["1 6 bleed"]
  })
}

test "marking the same faces is still refused for too many, or for a locked spread" {
  with_earlier_album("edge-locked", () => {
    (line, face) = ("MARK p 400x400+4000+3000", " 400x400+1000+600")
    expect outcome("photographer", "{line}{face.repeat(50)}") == "ERR faces"
    expect outcome("photographer", "{line}{face}") == "ERR locked"
  })
}

test "marking the same faces still reflows the album" {
  with_earlier_album("edge-unapproved", () => {
    expect accepted("photographer", "MARK p 400x400+4000+3000 400x400+1000+600")
      == "UPDATE 3\nSPREAD 1 3 bleed\n{slid_frame}PAGES 2 200\nEND\nOK 3\n"
  })
}
