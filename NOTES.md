# Notes

## Rules that must always hold
1. No crop cuts a marked face.
2. No marked face lies across the fold.
3. A spread that we both approved stays as it is, until one of us withdraws approval.
4. Every chosen picture appears exactly once, or is listed as unplaced.
5. A picture that either of us vetoed isn't in the album, and we're told of any favorite that isn't.
6. Only I can give or withdraw my approval, and it counts only for the spread that I saw.
7. We all see the same album, and an edit that was confirmed is never lost.
8. A spread that one of us approved changes only if keeping it would hold less, leave a blank, add a crossing or cost as many other approvals, or if the edit itself rules it out.
9. Sparing an approval never makes the album hold less.
10. No picture can be added under a name that's equivalent to one on the table.
11. A design is printed exactly as we made it, or not at all. None of its pictures ever appears in any other way.
12. A design changes or ends only by a command that names one of its pictures.
13. Sorting never changes which pictures are chosen, or what we think of them.
14. The same sort sent twice running leaves the order as it was after the first.
15. A new crop never leaves a face within 5 mm of the paper's edge where sliding it could safely avoid that.
16. Marking the faces that a picture already has never costs an approval.
17. A mistyped command word changes nothing, and never signs me out.

## Other rules
- A crop keeps every marked face. It never leaves one out altogether.
- A crop is as large as its frame's shape allows. To get a face out of the fold it slides, and then shrinks in steps of 5% to 70% of that width. The server doesn't judge print resolution.
- A crop centers its faces, a little above the middle, as nearly as the fold and the paper's edges allow. So it slides no further than it has to.
- A favorite "doesn't fit" if the page limit leaves no room for it, or if no frame can hold its faces.
- A picture that fits no frame is left out, as a 16:9 picture of a row of guests can be. It's never printed whole with borders.
- A reflow prefers, in this order:
  1. the most favorites, counting twice one that both partners favor, then the most designs, and then the most pictures;
  2. the fewest blank spreads;
  3. the fewest crossings of spreads that both approved;
  4. the most spreads with one approval, of either partner, left exactly as they are;
  5. matters of taste, such as outfits, larger frames for favorites and a shorter book.
- A spread that both approved keeps its page numbers as well as its look, and the other pictures flow around it. So a spread ahead of it is blank if too few pictures are left to fill it. A design is never split to fill one.
- Pictures go on the spreads in their order, apart from those on spreads that both approved. They stay on their own side of such a spread where they can, but cross it rather than be left out or leave one more spread blank. They cross as few as they can.
- A design's pictures are always together in the order. It has no fixed pages, and may cross a spread that both approved, which counts as one crossing for each picture.
- A design that isn't printed still stands. All its pictures are unplaced for `room`, even favorites that would fit on their own, and the pictures on either side of it may share a spread.
- A design ends when one of its pictures is released, dropped, vetoed, put in another design, or marked so that it has no safe crop in its frame. Its pictures keep their places in the order, and lifting the veto doesn't bring it back.
- A design is never a reason to refuse a drop, a veto, a mark or a page limit. Making one approves nothing, and a spread that comes out the same keeps its version and approval.
- A sort is one edit and reflows as a move does, even if the order comes out the same.
- A sort takes a design that mixes outfits whole, with the outfit of its first picture.
- A sort is accepted even if it reorders a spread that both approved. That spread keeps its pages, so the book can show an outfit out of turn until one partner withdraws.
- A sort may name an outfit that only a design's later pictures have, though those go with the design's first.
- A picture never changes places to use spare pages. So it can be left out for `room` while pages are spare, if keeping the order would take more of them than there are.
- A spread that both approved has the place of its first picture in the order. So a picture that's moved between two of its pictures belongs after it.
- A change of outfit starts a new spread, unless pages are short there or that would cost an approval. A picture that's vetoed or fits no frame doesn't count, and a design may mix outfits at no cost. Favorites tend to get larger frames.
- A vetoed picture stays chosen, and returns to its place when the veto is lifted. A veto beats the other partner's favor.
- Sparing one partner's approval never breaks the order or refuses a command. The approval lapses if its spread changes or moves to other pages, or a picture on it is given different faces. A spread has one approval as soon as the other partner withdraws from it.
- A spread that nobody approved may change at any reflow.
- The second approval of a spread reflows the others only if that lets more in, since pictures may then cross it. Otherwise they wait for the next edit, which may move them even if it changes nothing else.
- A mark of the faces that a picture already has is an edit, and reflows the album unless that would cost an approval. Then every spread stays as it is.
- While both approve a spread, its pictures can't be moved by MOVE, dropped, vetoed, marked again, designed or released, and the page limit can't cut it off. Those commands are refused until one partner withdraws.
- A blank spread can't be approved. The page count includes blank pages, and no cover.
- All three may add, choose, order and sort pictures, make and release designs, and set the page limit, which starts at 200. Each may be connected more than once.
- The "three different places" are where the three people sit. A picture has no location.
- Names that are canonically equivalent in Unicode are one name, in every command, and likewise outfits. Upper and lower case differ. Updates give a name and an outfit just as they were added, and the limit on their size applies to that spelling.
- An album that an earlier build saved may have two such spellings as two pictures, and opens with both. So a name means the picture that's spelled exactly so, or else the only picture with an equivalent name. If there's neither, it's `missing`.
- Commands may be in either case, but a template's name has to be spelled exactly.
