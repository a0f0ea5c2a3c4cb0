// Scenes in which everyone has to see the same album, and no confirmed edit may be lost.
import tasks
import server/scenarios { power_loss, set_disk_fault, start }
import ../client { client_after }
import ./books { choose_portraits }
import ./steps { everyone, greeting, outcome, receive, send, skip_updates, with_table }

with scenarios

test "everyone is sent an edit, and only what it changed" {
  with_table(() => {
    expect outcome("photographer", "ADD gate 6000x4000 hanbok") == "OK 1"
    skip_updates()

    update =
      "UPDATE 2\nPICTURE river 4000x6000 dress neutral neutral 500x600+900+800\nPAGES 0 200\nEND\n"
    expect send("photographer", "ADD river 4000x6000 dress 500x600+900+800") == "{update}OK 2\n"
    expect receive("partner1") == update and receive("partner2") == update
  })
}

test "everyone is sent the order, the opinions and removals" {
  with_table(() => {
    for line in ["ADD a 30x20 suit", "ADD b 30x20 suit", "CHOOSE a", "CHOOSE b"] {
      expect outcome("photographer", line).starts_with("OK")
    }

    expect send("partner1", "MOVE b BEFORE a").contains("UPDATE 5\nORDER b a\n")
    expect send("partner2", "VETO b").contains("UPDATE 6\nPICTURE b 30x20 suit neutral veto\n")
    expect send("partner2", "DROP a").starts_with("UPDATE 7\nORDER b\n")
    expect send("partner2", "REMOVE a").starts_with("UPDATE 8\nREMOVED a\n")
  })
}

test "everyone is sent the spreads that changed, and the page count" {
  with_table(() => {
    choose_portraits("abcdef")
    update = """
      UPDATE 13
      ORDER a b c d f e
      SPREAD 2 13 pair+portrait
      FRAME d 128x192+17+54 4000x6000+0+0
      FRAME f 128x192+155+54 4000x6000+0+0
      FRAME e 180x270+360+15 4000x6000+0+0
      PAGES 4 200
      END

      """
    expect send("partner1", "MOVE f BEFORE e") == "{update}OK 13\n"
    expect receive("partner2") == update and receive("photographer") == update
  })
}

test "everyone is told of a favorite that doesn't fit" {
  with_table(() => {
    faces = "400x400+0+900 400x400+4300+900 400x400+8600+900"
    expect outcome("photographer", "ADD guests 9000x3000 hanbok {faces}") == "OK 1"
    expect outcome("photographer", "CHOOSE guests") == "OK 2"

    ending = """
      PAGES 0 200
      UNPLACED guests faces
      NOTE guests faces this favorite is left out because every frame would cut a face or put one in the fold
      END

      """
    expect send("partner1", "FAVOR guests").ends_with("{ending}OK 3\n")
    expect receive("partner2").ends_with(ending) and receive("photographer").ends_with(ending)
  })
}

test "when everyone adds the same name at once, one of them succeeds" {
  with_table(() => {
    replies = simulate(only: [], () => {
      tasks.map(everyone, person => outcome(person, "ADD gate 30x20 {person}"))
    })

    expect replies.sorted() == ["ERR exists", "ERR exists", "OK 1"]
  })
}

test "when everyone edits at once, they all end up with the album that's saved" {
  with_table(() => {
    choose_portraits("abcdef")
    opening = greeting("watcher")
    scripts: List<(Text, List<Text>)> = [
      ("partner1", ["APPROVE 1 10", "VETO e", "WITHDRAW 1"]),
      ("partner2", ["APPROVE 1 10", "FAVOR e", "PAGES 2"]),
      ("photographer", ["MOVE c BEFORE a", "ADD g 30x20 suit", "CHOOSE g"]),
    ]
    expect opening.contains("SPREAD 1 10 ")
    streams = simulate(only: [], () => tasks.map(scripts, ((person, lines)) => {
      lines.map(line => send(person, line)).join("")
    }))

    rests = everyone.map(person => receive(person)) + [receive("watcher")]
    power_loss()
    start([])
    album = greeting("after")
    saved = client_after(album)
    saved.check_rules()
    for at, rest in rests {
      expect client_after("{opening}{streams.get(at) else ""}{rest}") == saved
    }

    // Each confirmed edit has a revision of its own, and the last of those is the saved one.
    confirmed = streams.join("").lines().filter_map(line => (try line.strip_prefix("OK ")).to_int())
    expect confirmed.sorted() == List.filled_by(confirmed.size, at => 13 + at)
    expect album.starts_with("UPDATE {12 + confirmed.size}\n")
    expect saved.pictures["e"].contains(" veto favor ") and saved.order.has("g")
  })
}

test "a confirmed picture survives a power failure" {
  with_table(() => {
    expect outcome("photographer", "ADD gate 6000x4000 hanbok") == "OK 1"
    power_loss()
    start([])
    expect greeting("after").contains("PICTURE gate 6000x4000 hanbok")
  })
}

test "whatever fails, a confirmed approval is kept" {
  with_table(() => {
    choose_portraits("a")
    expect outcome("partner1", "APPROVE 1 2") == "OK 3"
    reply = simulate(() => outcome("partner2", "APPROVE 1 2"))

    album = greeting("later")
    was_saved = album.contains(" partner1 partner2\nFRAME a ")
    was_dropped = album.contains(" partner1\nFRAME a ")
    expect was_saved or (was_dropped and reply != "OK 4")
    if reply == "ERR unsaved" { expect was_dropped }
  })
}

test "an edit that can't be saved isn't shown to anyone" {
  with_table(() => {
    set_disk_fault(:full)
    expect outcome("photographer", "ADD gate 30x20 hanbok") == "ERR unsaved"
    expect receive("partner1") == ""

    set_disk_fault(:ok)
    expect outcome("photographer", "ADD gate 30x20 hanbok") == "OK 1"
  })
}
