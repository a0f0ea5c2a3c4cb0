# Reviews

## 2027-01-08, of 764c85e
I found no bug.

### What I tried, on the built server
- About 350,000 random commands of every kind, from all three people, in 1,178 albums of up to 30 pictures, with kills in between. A separate model agreed on what was accepted, and on each order, design, FITS line, reason and note. Every crop was safe, and all 112,000 reflows were the best by NOTES.md's order of preference, taste aside.
- Strangers, 900 silent connections, a watcher that doesn't read, half-sent lines, lines of 4,096 and 4,097 bytes, extreme numbers and sizes, names such as `END` and `BEFORE`, and 3,000 pairs of odd Unicode spellings.
- Six connections editing at once through 25 kills and stops, which lost no confirmed edit. A second server on the folder, a folder reached by a link, and an album that an earlier build saved with two spellings of one name.
- 2,000 pictures of 50 faces, in 700 outfits. A sort took 0.2 s, and a restart 0.1 s.

### For the owner to decide
README.md or NOTES.md allows each of these, but each could hurt. The likeliest come first. "The seven" are h1 to h3 (`hanbok`), g1 and g2 (`gown`) and c1 and c2 (`casual`), after `CHOOSE h1 g1 c1 h2 g2 c2 h3`. Pictures are `6000x4000` with no faces, unless it says otherwise.

1. **A sort past a spread that both approved can spoil the rest of the book, with no warning.** Choose 28 `hanbok`, 21 `gown` and 21 `casual`, which take 46 pages, and have both approve the last spread. `SORT casual gown hanbok` gets OK. The book now has 76 pages, its first 22 spreads have one picture each, and the approved casual spread is among the gowns. If they approve spread 2 instead, `SORT gown casual hanbok` crams eight gowns onto spread 1. A withdrawal mends either. NOTES.md's open question mentions only an outfit out of turn.
2. **A group picture can't be printed at all.** A `1920x1080` picture with 11 faces in a row, from `120x120+50+400` to `120x120+1750+400`, is unplaced for `faces`, and FITS lists no template. It would be safe on one page, with borders.
3. **A favorite is told that there's no room while half the pages are unused.** Add a and b as `4000x6000 o`, and p as `6000x2000 o 100x100+0+0 100x100+5900+0`, and have partner1 favor all three. `PAGES 4` and `CHOOSE a p b` give `PAGES 2 4`, and a note on p that "the page limit leaves no room for it". Nothing says that moving p to either end would let it in.
4. **Approving one spread can take a picture off another that was approved.** Add a and d as `6000x4000 o`, and b, c and e like p above. After `PAGES 6` and `CHOOSE a b c d e`, partner1 approves both spreads: a with d, and e. When partner2 approves spread 1, b and c come in, e is unplaced, and partner1's approval of spread 2 is gone.
5. **A sort can get OK and leave the named outfit where it was.** With the seven, send `DESIGN landscape+landscape h1 g1` and `SORT gown casual hanbok`. The order is `g2 c1 c2 h1 g1 h2 h3`, with g1 among the hanboks. After `DROP g2`, `SORT gown` gets OK and changes nothing. This is NOTES.md's other open question.
6. **A mistyped face can pass for the outfit, and be printed in the fold.** `ADD palace 6000x4000 hanbok400x400+2800+1000`, with a space missing, gets OK and has no faces. So does `ADD palace 6000x4000 400X400+2800+1000`. Once chosen, it gets a `bleed` spread with that area across the fold.
7. **An approved spread can leave blank pages, and blocks a correction.** With the seven sorted as `gown hanbok casual`, and spreads 2 and 3 approved by both, vetoing g1 and g2 makes the book open with a blank spread. And a face that was missed on such a spread can't be marked (`ERR locked`). Only the sender hears of that.
8. **A damaged data folder can bring back an earlier album, and only the log says so.** After a kill, I cut the journal to 5,000 bytes. The server started at revision 7 of 11, without two approvals and a veto, even with `DATA_THERE=1`. After a clean stop, it refuses the same damage. When I swapped the folder for a copy while the server ran, an edit sent at once got OK and wasn't in the copy, though one sent half a second later was refused. After a backup is restored, versions are used again: `APPROVE 1 9`, meant for the gowns, approved the casual spread.

## 2027-01-08, of 2467fc7
I looked where the review above didn't, and found one small bug.

### Bug: marking the same faces in another order ends an approval
**Input.** The photographer sends `ADD a 6000x4000 o 400x400+1000+1000 400x400+4000+1000` and `CHOOSE a`, and partner1 sends `APPROVE 1 2`. The photographer then sends `MARK a 400x400+4000+1000 400x400+1000+1000`, which has the same two faces.

**The right answer.** Spread 1 keeps version 2 and partner1's approval, as it does when that MARK lists them in the first order. By NOTES.md, a mark ends an approval if the picture "is given different faces", and rule 8 spares the spread otherwise. Nothing gives faces an order.

**What it did.** It sent `SPREAD 1 4 bleed`, with the same frame and crop, a new version and no approval. The layout can be lost too. With three such pictures on an approved spread, and the first then favored by both, that MARK split the spread in two and added two pages.

### What I tried, on the built server
- Matters of taste and the size of crops, in 250 random albums of up to 70 pictures with pages to spare. None of 5,248 spreads mixed outfits, and favorites got larger frames on average. Each of 8,646 crops was the largest safe one, by a search of every position.
- 120 random albums from four earlier builds, one for each saved format, half of them after a kill. Each opened unchanged and took more edits. After a sort, the earlier builds refused the folder and did it no harm.
- Writes that fail, at four limits on a file's size. Edits got `ERR unsaved`, nobody was shown them, and saving resumed once the limit was lifted.
- Piped scripts: 2,000 ADDs with CRLF, a typo or a long line partway, no last newline, and the server's own output. During bursts of 180 moves and 20,000 FITS, a partner waited about half a second at most.
- A watcher who was silent for nearly three minutes, an update in the middle of a half-sent line, and a line that stalls. The stalled one is never run, and its connection closes after 30 s.
- 2,000 designs of one picture, with all 100 spreads approved by both, and 2,000 pictures whose 50 faces leave no gap for the fold. No edit or restart that I timed took over half a second.

### For the owner to decide
These are besides the eight above, and README.md or NOTES.md allows each. The likeliest come first. "The 70" are 28 `hanbok`, 21 `gown` and 21 `casual`, chosen in that order, which take 46 pages. Pictures are `6000x4000` with no faces, unless it says otherwise.

1. **A short book can leave out a whole outfit.** Choose 32 `hanbok`, 6 `gown` and 32 `casual`, and send `PAGES 16`. Six pictures have to go, and they're the six gowns. With the 70, `PAGES 10` leaves out every casual picture. They're listed as unplaced, but there's no note unless one is a favorite.
2. **One partner's approval is enough to spoil a sort.** With the 70, partner1 approves spread 6. `SORT gown hanbok casual` spares it by cramming 37 pictures onto the first five spreads. If it's spread 17, `SORT gown casual hanbok` gives 64 pages, with 11 spreads of one picture. Withdrawing that approval doesn't mend either book, until another edit reflows it.
3. **A face can touch the edge of the paper, where a printer trims.** `ADD p 6000x4000 o 400x400+1000+600 400x400+4000+3000` and `CHOOSE p` give a `bleed` with the crop `6000x3000+0+600`. The first face is on the page's top edge, though the crop could have left 10 mm beyond each face. Only the fold has a margin.
4. **A slip in PAGES ends approvals for good.** With the 70, partner1 approves all 23 spreads. The photographer sends `PAGES 20` by mistake, and then `PAGES 200`. Every spread is as it was, but 22 have to be approved again.
5. **A design can keep out the picture that both partners favor.** Choose h1 to h4, and send `DESIGN bleed h1`. Both favor h1, and partner1 favors the rest. `PAGES 2` prints the other three, and the note on h1 blames the page limit. After `RELEASE h1`, all four fit.
6. **An old album can still have a face as its outfit.** Builds before d59307e accepted `ADD p 6000x4000 400x400+2800+1000`. Today that album opens with no warning, and `CHOOSE p` lays that area across the fold.
