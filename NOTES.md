# Notes
A spread is *locked* while both partners approve it. In the first list, "we" are the two partners.

## Rules that must always hold
1. No crop cuts a marked face, leaves one out or lays one across the fold.
2. A new crop never leaves a face within 5 mm of the paper's edge where sliding it could safely avoid that.
3. Every chosen picture appears exactly once, or is listed as unplaced.
4. A picture that either of us vetoed isn't in the album, and we're told of any favorite that isn't.
5. A locked spread stays as it is, until one of us withdraws approval.
6. Only I can give or withdraw my approval, and it counts only for the spread that I saw.
7. A spread that just one of us approved is spared, but never so that the album holds less. Otherwise it changes only if keeping it would leave a blank, add a crossing or cost as many other approvals, or if the edit itself rules it out.
8. Marking the faces that a picture already has never costs an approval.
9. A design is printed exactly as we made it, or none of its pictures is printed. It changes or ends only by a command that names one of them.
10. A sort never changes which pictures are chosen, or what we think of them, and the same sort twice running leaves the order as it was after the first.
11. No picture can be added under a name that's equivalent to one on the table.
12. We all see the same album, and an edit that was confirmed is never lost.
13. A mistyped command word changes nothing, and never signs me out.

## Other rules

### Reflows
- A reflow prefers, in this order:
  1. the most favors, so a picture that both partners favor counts twice, then the most designs, and then the most pictures;
  2. the fewest blank spreads;
  3. the fewest crossings. A picture, in a design or not, has one for each locked spread that it's printed on the wrong side of, going by the order;
  4. the most spreads with one approval, of either partner, left exactly as they are;
  5. matters of taste, such as outfits, larger frames for favorites and a shorter book.
- Every edit reflows the album, even one that changes nothing else, and any spread that nobody approves may then change. These are the exceptions:
  - ADD, REMOVE and an approval that locks nothing never reflow it.
  - An approval that locks a spread reflows it only if it then holds more, since pictures may now cross that spread. Otherwise the other spreads wait for the next reflow.
  - A MARK of the faces that a picture already has reflows it only if that costs no approval. Otherwise every spread stays as it is.
- A picture never changes places to use pages that are left over. So it can be unplaced for `room` while some are, if keeping the order would take more of them than there are.
- A change of outfit starts a new spread, unless pages are short there or that would cost an approval. A picture that's vetoed or fits no frame doesn't count, and a design may mix outfits at no cost.

### Approvals
- A locked spread keeps its page numbers, so a spread ahead of it is blank if too few pictures are left to fill it. A blank spread can't be approved. The page count includes blank pages, and no cover.
- A locked spread has the place of its first picture in the order. So a picture that's moved between two of its pictures belongs after it.
- A locked spread's pictures can't be moved by MOVE, dropped, vetoed, marked again, designed or released, and the page limit can't cut it off. Those commands are refused.
- One partner's approval is never a reason to break the order or refuse a command. It lapses if its spread changes or moves to other pages, or a picture on it is given different faces. A locked spread is treated so as soon as the other partner withdraws.

### Pictures
- A crop centers its faces, a little above the middle, as nearly as the fold and the paper's edges allow. The server doesn't judge print resolution.
- A picture that fits no frame, such as a 16:9 picture of a long row of guests, is left out. It's never printed whole with borders.
- A vetoed picture stays chosen, and returns to its place when the veto is lifted. A veto beats the other partner's favor.

### Designs and sorts
- When a design isn't printed, even its favorites that would fit on their own are left out, and the pictures on either side of it may share a spread.
- When a design ends, its pictures keep their places in the order. Lifting a veto doesn't bring it back.
- Making a design approves nothing, and a spread that comes out the same keeps its version and approval.
- A sort is one edit. It may name an outfit that only a design's later pictures have, though those still go with the design's first.

### People and names
- All three may send any command that isn't for partners only, and each may be connected more than once. The page limit starts at 200.
- Command words may be in either case. Upper and lower case differ in a name, an outfit and a template's name.
- An album that an earlier build saved may have two pictures with equivalent names, and opens with both. Each goes by its exact spelling, and a third spelling is `missing`.
