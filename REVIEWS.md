# Reviews

The first review's second bug and the second review's four have been fixed. The owner chose to leave the other cases, and README.md's limits give those that can mislead.

## 2027-01-08, of 605b870

I read the rules and the state, and drove the page by page tests and as built, in Chromium. I tried moves there and back, in parts and over struck entries; odd `move`, `nil` and heading lines; corrections of illegible names; two tabs, reloads, and full or unreadable storage; and keys under dialogs. In parishes of 800 and 3,000 accepted entries, I moved a run to p9999 and to 2762, and every entry between registers. The slowest step took 2.3 s. No wording or page reference was lost, nothing panicked, and no proved rule failed.

Unless a case gives its own lines, it begins in a new parish with these:

    v1 p1 1760 b 3apr John s Wm + Mary Hartley
    5may Ann d Tho + Eliz Holt
    p2 1762 1jun Ruth d Geo + Grace Lumb
    7jul Isaac s Jos + Alice Clegg
    3aug Jas s Wm + Mary Hartley
    17 Sarah d Tho + Eliz Holt
    17 Ellen d "

### Bugs, worst first

**1. A move gives other parents to a child that it doesn't name, with no warning.**

- Input: strike out no. 6. Enter `move 6-7 p3`, and then `move 5 p3`.
- Right answer: Ellen is still the daughter of Tho and Eliz Holt, as she is after the first move, and after `move 5-7 p3` in one line. README.md says that a ditto copies the entry that was above it "even if that's struck out later", and keeps it when both are in one move. The second move names neither of them.
- What it did: it said only "Moved 1 entry to p3." The export then has "Ellen, daughter of Wm and Mary Hartley", in the Hartleys' family, after a reload too. Correcting no. 5 to p3, in place of the second move, does the same.

**2. Moving a ditto away and back loses its acceptance, though its names haven't changed.**

- Input: accept the three matches. Enter `move 7 v2`, and then `move 7 v1`.
- Right answer: Ellen is still accepted with the Holts. README.md says that an entry whose names are left unreadable "is judged once they can be read", and lapses if they no longer match what they were. They're Tho and Eliz Holt both times.
- What it did: the second move said "The acceptance of no. 7 has lapsed", and the export has her as "suggested, not accepted". So did `move 7 d` and `move 7 b`, and corrections to `m` and back to `b`. It also happens when a wrong volume is put right in two parts. Add `19 Job s "`, accept the four matches, and enter `move 7-8 v2` and `move 1-6 v2`. Nos. 7 and 8 both lapse.

### For the owner to decide

Each of these follows a written rule or looks deliberate, but could hurt. I saw them all.

1. **Reading an illegible name can leave a child in the wrong family, and hide a gap.** Enter `v1 p1 1760 b 3apr John s Wm + Mary Hall`, `p3 1766 3jun Jas s Wm + Mary Hall` and `p2 1763 2jun Betty d Wm + Mary H_ll`, and accept both matches. Correct Betty's `H_ll` to `Hill`. She stays an accepted Hall, with no warning, and their gap stays closed. Should the new name have to match the family's, as it does after a wholly illegible one?
2. **A move doesn't say when it changes a ditto's parents,** unless an acceptance lapses, and moving it back may not restore them. Strike out no. 6, enter `move 7 p3` and `move 7 p2`, and restore no. 6. Ellen is now a Hartley, though her ditto is right under Sarah Holt.
3. **A ditto that's typed after a mistyped page stays wrong once the page is put right.** Enter `v1 p13 1760 b 3apr John s Wm + Mary Hartley`, `p41 5may Ann d Tho + Eliz Holt`, `p15 17 Ruth d "` and `move 2 p14`. Ruth is shown under Ann Holt, of May, but is read as a Hartley, of 17 April.
4. **A move to another year can drop days and months without saying so.** After `move 6-7 1763`, Sarah and Ellen are just "baptized 1763".
5. **Some buried children with no baptism aren't gaps,** though README.md gives no exception. `v2 p1 1763 d 3apr Peter s Hy Ogden inf` has none, as its family's only entry. Nor has `4apr P_ter s Wm + Mary Hartley inf`, where `Peter` has one.
6. **A search for a baptism also ends the search for a burial,** in a volume that has both. Enter `v1 p1 1760 b 3apr John s Wm + Mary Hartley`, `d 2apr Hy Lee 60y`, `p3 1766 b 3jun John s Wm + Mary Hartley` and `d 4jun Job Lee 60y`. Alt+T on the baptism's gap ends both gaps, and the export says that John's burial was searched for twice.
7. **Alt+Z after a move removes the last search or match,** and there's no redo. Enter `nil p1 twice Holt, ink faded` and `move 5-7 p3`, and press Alt+Z. The move stays, and the search and its words are gone. The status line does say so.
8. **Where you left off doesn't follow a move.** Enter `move 5-7 1766`, press Alt+Enter, enter `move 5-7 p3`, and press Alt+D. The line returns to p2, the page that was wrong.
9. **Two misreadings look right in the read-back.** `20 Betty d Tho Henry + Eliz Holt` takes the father's middle name for the surname, so she isn't matched with the Holts. `3apr John son of Wm Hartley` is one person with a long forename and no parents.
10. **An undecided match closes a gap,** as README.md's limits say, even one that's only "possible". `p2 1763 2jun Betty d Wm Hartley` closes Wm and Mary Hartley's of 1760–1766.

## 2027-01-08, a second look, of 320d012

I left moves and the cases above alone, and drove the built page in Chromium at 1366 by 768. I tried long lists of gaps, illegible dates, parents named alone, mistyped headings and searches, and volumes with two registers. I also tried typing in bursts, Caps Lock, a dead key, pasting, Tab, Find and the palette, and killed the browser just after typing. In 3,000 random keys and odd lines nothing panicked, and every line that was entered was in the export, the same after a reload. In parishes of 3,000 entries, with only three surnames or with a tenth of them blotted, a step took about 1 s at most. By page, a slip to p9999 took 2.9 s. No entry was lost.

Each case begins in a new parish. “John” is the line `v1 p1 1760 b 3apr John s Wm + Mary Hartley`.

### Bugs, worst first

**1. By gap, Alt+O and Alt+T can mark a gap that's out of sight, and that she never chose.**

- Input: enter `v1 p1 1760 b 3apr John s Wm + Mary Ackroyd` and `p3 1766 3apr Jas s Wm + Mary Ackroyd`. Do the same for Binns, Clegg, Dyson, Eastwood, Fielden, Gledhill, Holt and Ogden. Press Alt+G seven times, to reach the Holts. Press Alt+Enter, and enter `p2 1761 3jan Ann d Wm + Mary Holt`. Their gap is now 1761–1766, and still on the screen. Press Alt+T.
- Right answer: the search is for the Holts, or at least for a gap that she can see is chosen. SPEC.md leaves out only pages that she has marked as searched twice, and she never looked for an Ackroyd.
- What it did: no gap on the screen was chosen, and the status line said only "Marked v1 p1–3 as searched twice." The Ackroyds' gap, scrolled out of sight at the top, left the list. The export has "searched twice: Baptism of a child of Wm & Mary Ackroyd". From the Holts' gap, a second Alt+T also ends the Ackroyds'. So putting a slip right, by Alt+T, Alt+Z and Alt+O, records the search for the Ackroyds too.

**2. A mother who's named alone isn't matched if her name is misspelled or has an illegible letter.**

- Input: `v1 p1 1760 b 3apr John s Margaret Lumb` and `p3 1766 3apr Ann d Margret Lumb`. Or use `Mary` and `M_ry`, or `Sarah` and `Sarrah`.
- Right answer: a match, and a gap on v1 p1–3, as with `Mary` twice, or with `Wm + Margaret` and `Wm + Margret`. README.md says that names match by their sound, their legible letters or one slip.
- What it did: "Nothing to decide", and no gap. The read-back is right, and is the same for `d + M_ry Lumb`, which does match, though neither the help nor README.md gives that form. Correcting an accepted `Margaret Lumb` to `Margret Lumb` ends the acceptance.

**3. A month with an illegible letter becomes the child's forename, and hides a gap.**

- Input: John, `p2 1762 5may Ann d Tho + Eliz Holt` and `3 J_n John s Wm + Mary Hartley`. `3 Ju_` does the same.
- Right answer: John, baptized in 1762 in an unknown month, and his brother's burial to watch for, as with `3._ John`. Failing that, a caution, as `3j_n John` gets. `3 Jun` is a date, `_` is an illegible letter, and an earlier ticket called it a fault when a month became a forename.
- What it did: it read "J_n John, son of Wm and Mary Hartley, baptized 3 May 1762", with no caution. That's the wrong month, and the name that's given twice is no gap.

**4. A heading with its register spelled out or in a capital becomes an entry, and burials are then filed as baptisms.**

- Input: John, `p2 1766 3apr Jas s Wm + Mary Hartley`, `v2 p1 1763 burials` and `5may Peter s Wm + Mary Hartley`. `v2 p1 1763 D` does the same, though a capital V or P is understood.
- Right answer: it turns to the burials, or it's refused. README.md says that a heading that might be misread is refused. With `v2 p1 1763 d`, the Hartleys have two gaps.
- What it did: the read-back asked for a forename and a surname, as it does for any unfinished line, with no caution. Then it said "Added no. 3 on v2 p1." Peter was "baptized 5 May 1763", and the Hartleys had no gap. `p3 176` also becomes an entry with no caution, and the old year carries on.

### For the owner to decide

1. **Reading a volume again for its burials goes back to baptisms at each new page.** Enter John, `p2 1763 3apr Ann d Tho + Eliz Holt`, `v1 p1 1760 d 5may Hy Lee 60y` and `p2 5jun John s Wm + Mary Hartley`. He's "baptized 5 Jun 1763". That's README.md's rule for turning back, but she's reading on.
2. **“and” for `+` gives the same read-back, and another family.** Enter John, `p2 1763 3apr Ann d Wm and Eliz Hartley` and `p3 1766 3apr Jas s Wm + Mary Hartley`. Ann is suggested as Wm and Mary's, and closes their gap. With `+`, she isn't, and it's open.
3. **After a comma, a `nil` line's volume, page or “twice” is taken for a remark.** In v1, `nil p1-3 twice Hartley, v2` ends the Hartleys' gap on v1 p1–3, and `nil p1 Hartley, twice` counts once. The read-back shows it. Without the comma, both are refused.
4. **A daughter with no name turns the line to burials.** After John, `3apr d Wm Hartley` buries her father, and the next baptism is a burial too. `3apr s Wm Hartley` is a son with no name.
5. **Striking out a family's first entry can bring back a rejected match.** Enter John twice, then `p2 1763 3apr Betty d Wm + Mary Hartley`, and reject her. Strike out no. 1 as the duplicate. She's suggested with John again.
6. **In a volume with two registers, a ditto skips the line right above it.** After John and `d 5may Ann d Tho + Eliz Holt`, `b 5 Ruth d "` is a Hartley, baptized in April. README.md says only “the entry that was above it”.
