// Scenes of crops near the paper's edges, both new ones and those that an earlier build saved.
import server/scenarios
import ../client { lines_of }
import ./books { earlier_frame, slid_frame, with_earlier_album }
import ./steps { accepted, greeting, with_table }

with scenarios

test "a crop slides to keep faces from the top and bottom of the paper, and never shrinks for it" {
  with_table(() => {
    _ = accepted("partner1", "ADD p 6000x4000 o 400x400+1000+600 400x400+4000+3000")
    for (line, y) in [
      ("CHOOSE p", 550),
      ("MARK p 400x400+1000+600 400x400+4000+3140", 570),
      ("MARK p 400x400+1000+0", 0),
    ] {
      expect accepted("partner1", line).contains(" bleed\nFRAME p 600x300+0+0 6000x3000+0+{y}\n")
    }
  })
}

test "a crop takes a face across the fold to clear the paper's side, but not the frame's" {
  with_table(() => {
    faces = "200x200+1000+1000 270x270+3610+1000 200x200+4800+1000"
    for line in ["ADD w 8000x3000 o {faces}", "CHOOSE w"] { _ = accepted("partner1", line) }
    expect lines_of("FRAME", accepted("partner1", "DESIGN wide+blank w"))
      == ["w 450x300+0+0 4500x3000+510+0"]
  })
}

test "a saved spread keeps its crop for as long as either partner approves it" {
  (name, approvers) = each(("edge-approved", "partner1"), ("edge-locked", "partner1 partner2"))
  with_earlier_album(name, () => {
    expect greeting("first").contains("SPREAD 1 2 bleed {approvers}\n{earlier_frame}")
    expect lines_of("SPREAD", accepted("partner1", "PAGES 200")) == []

    _ = accepted("partner2", "APPROVE 1 2")
    expect accepted("partner1", "WITHDRAW 1").contains("SPREAD 1 2 bleed partner2\n{earlier_frame}")
  })
}

test "a saved spread that nobody approved gets the new crop at the next reflow" {
  with_earlier_album("edge-unapproved", () => {
    _ = accepted("partner1", "ADD q 6000x4000 o")
    expect greeting("first").contains("SPREAD 1 2 bleed\n{earlier_frame}")
    expect accepted("partner1", "PAGES 200").contains("SPREAD 1 4 bleed\n{slid_frame}")
  })
}

test "a saved spread gets the new crop as soon as its only approval is withdrawn" {
  with_earlier_album("edge-approved", () => {
    expect accepted("partner1", "WITHDRAW 1").contains("SPREAD 1 4 bleed\n{slid_frame}")
  })
}
