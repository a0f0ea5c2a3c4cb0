# Reviews

## 2027-01-08, of 764c85e
I found no bug.

### What I tried, on the built server
- About 350,000 random commands of every kind, from all three people, in 1,178 albums of up to 30 pictures, with kills in between. A separate model agreed on what was accepted, and on each order, design, FITS line, reason and note. Every crop was safe, and all 112,000 reflows were the best by NOTES.md's order of preference, taste aside.
- Strangers, 900 silent connections, a watcher that doesn't read, half-sent lines, lines of 4,096 and 4,097 bytes, extreme numbers and sizes, names such as `END` and `BEFORE`, and 3,000 pairs of odd Unicode spellings.
- Six connections editing at once through 25 kills and stops, which lost no confirmed edit. A second server on the folder, a folder reached by a link, and an album that an earlier build saved with two spellings of one name.
- 2,000 pictures of 50 faces, in 700 outfits. A sort took 0.2 s, and a restart 0.1 s.

### For the owner to decide
README.md or NOTES.md allows each of these, but each could hurt. The likeliest come first. "The seven" are h1 to h3 (`hanbok`), g1 and g2 (`gown`) and c1 and c2 (`casual`), after `CHOOSE h1 g1 c1 h2 g2 c2 h3`. Pictures are `6000x4000` with no faces, unless it says otherwise.

1. **A sort past a spread that both approved can spoil the rest of the book, with no warning.** Choose 28 `hanbok`, 21 `gown` and 21 `casual`, which take 46 pages, and have both approve the last spread. `SORT casual gown hanbok` gets OK. The book now has 76 pages, its first 22 spreads have one picture each, and the approved casual spread is among the gowns. If they approve spread 2 instead, `SORT gown casual hanbok` crams eight gowns onto spread 1. A withdrawal mends either. NOTES.md's open question mentions only an outfit out of turn.
2. **A group picture can't be printed at all.** A `1920x1080` picture with 11 faces in a row, from `120x120+50+400` to `120x120+1750+400`, is unplaced for `faces`, and FITS lists no template. It would be safe on one page, with borders.
3. **A favorite is told that there's no room while half the pages are unused.** Add a and b as `4000x6000 o`, and p as `6000x2000 o 100x100+0+0 100x100+5900+0`, and have partner1 favor all three. `PAGES 4` and `CHOOSE a p b` give `PAGES 2 4`, and a note on p that "the page limit leaves no room for it". Nothing says that moving p to either end would let it in.
4. **Approving one spread can take a picture off another that was approved.** Add a and d as `6000x4000 o`, and b, c and e like p above. After `PAGES 6` and `CHOOSE a b c d e`, partner1 approves both spreads: a with d, and e. When partner2 approves spread 1, b and c come in, e is unplaced, and partner1's approval of spread 2 is gone.
5. **A sort can get OK and leave the named outfit where it was.** With the seven, send `DESIGN landscape+landscape h1 g1` and `SORT gown casual hanbok`. The order is `g2 c1 c2 h1 g1 h2 h3`, with g1 among the hanboks. After `DROP g2`, `SORT gown` gets OK and changes nothing. This is NOTES.md's other open question.
6. **A mistyped face can pass for the outfit, and be printed in the fold.** `ADD palace 6000x4000 hanbok400x400+2800+1000`, with a space missing, gets OK and has no faces. So does `ADD palace 6000x4000 400X400+2800+1000`. Once chosen, it gets a `bleed` spread with that area across the fold.
7. **An approved spread can leave blank pages, and blocks a correction.** With the seven sorted as `gown hanbok casual`, and spreads 2 and 3 approved by both, vetoing g1 and g2 makes the book open with a blank spread. And a face that was missed on such a spread can't be marked (`ERR locked`). Only the sender hears of that.
8. **A damaged data folder can bring back an earlier album, and only the log says so.** After a kill, I cut the journal to 5,000 bytes. The server started at revision 7 of 11, without two approvals and a veto, even with `DATA_THERE=1`. After a clean stop, it refuses the same damage. When I swapped the folder for a copy while the server ran, an edit sent at once got OK and wasn't in the copy, though one sent half a second later was refused. After a backup is restored, versions are used again: `APPROVE 1 9`, meant for the gowns, approved the casual spread.
