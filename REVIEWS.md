# Reviews

## 2027-01-08, of 605b870

I read the rules and the state, and drove the page by page tests and as built, in Chromium. I tried moves there and back, in parts and over struck entries; odd `move`, `nil` and heading lines; corrections of illegible names; two tabs, reloads, and full or unreadable storage; and keys under dialogs. In parishes of 800 and 3,000 accepted entries, I moved a run to p9999 and to 2762, and every entry between registers. The slowest step took 2.3 s. No wording or page reference was lost, nothing panicked, and no proved rule failed.

Unless a case gives its own lines, it begins in a new parish with these:

    v1 p1 1760 b 3apr John s Wm + Mary Hartley
    5may Ann d Tho + Eliz Holt
    p2 1762 1jun Ruth d Geo + Grace Lumb
    7jul Isaac s Jos + Alice Clegg
    3aug Jas s Wm + Mary Hartley
    17 Sarah d Tho + Eliz Holt
    17 Ellen d "

### Bugs, worst first

**1. A move gives other parents to a child that it doesn't name, with no warning.**

- Input: strike out no. 6. Enter `move 6-7 p3`, and then `move 5 p3`.
- Right answer: Ellen is still the daughter of Tho and Eliz Holt, as she is after the first move, and after `move 5-7 p3` in one line. README.md says that a ditto copies the entry that was above it "even if that's struck out later", and keeps it when both are in one move. The second move names neither of them.
- What it did: it said only "Moved 1 entry to p3." The export then has "Ellen, daughter of Wm and Mary Hartley", in the Hartleys' family, after a reload too. Correcting no. 5 to p3, in place of the second move, does the same.

**2. Moving a ditto away and back loses its acceptance, though its names haven't changed.**

- Input: accept the three matches. Enter `move 7 v2`, and then `move 7 v1`.
- Right answer: Ellen is still accepted with the Holts. README.md says that an entry whose names are left unreadable "is judged once they can be read", and lapses if they no longer match what they were. They're Tho and Eliz Holt both times.
- What it did: the second move said "The acceptance of no. 7 has lapsed", and the export has her as "suggested, not accepted". So did `move 7 d` and `move 7 b`, and corrections to `m` and back to `b`. It also happens when a wrong volume is put right in two parts. Add `19 Job s "`, accept the four matches, and enter `move 7-8 v2` and `move 1-6 v2`. Nos. 7 and 8 both lapse.

### For the owner to decide

Each of these follows a written rule or looks deliberate, but could hurt. I saw them all.

1. **Reading an illegible name can leave a child in the wrong family, and hide a gap.** Enter `v1 p1 1760 b 3apr John s Wm + Mary Hall`, `p3 1766 3jun Jas s Wm + Mary Hall` and `p2 1763 2jun Betty d Wm + Mary H_ll`, and accept both matches. Correct Betty's `H_ll` to `Hill`. She stays an accepted Hall, with no warning, and their gap stays closed. Should the new name have to match the family's, as it does after a wholly illegible one?
2. **A move doesn't say when it changes a ditto's parents,** unless an acceptance lapses, and moving it back may not restore them. Strike out no. 6, enter `move 7 p3` and `move 7 p2`, and restore no. 6. Ellen is now a Hartley, though her ditto is right under Sarah Holt.
3. **A ditto that's typed after a mistyped page stays wrong once the page is put right.** Enter `v1 p13 1760 b 3apr John s Wm + Mary Hartley`, `p41 5may Ann d Tho + Eliz Holt`, `p15 17 Ruth d "` and `move 2 p14`. Ruth is shown under Ann Holt, of May, but is read as a Hartley, of 17 April.
4. **A move to another year can drop days and months without saying so.** After `move 6-7 1763`, Sarah and Ellen are just "baptized 1763".
5. **Some buried children with no baptism aren't gaps,** though README.md gives no exception. `v2 p1 1763 d 3apr Peter s Hy Ogden inf` has none, as its family's only entry. Nor has `4apr P_ter s Wm + Mary Hartley inf`, where `Peter` has one.
6. **A search for a baptism also ends the search for a burial,** in a volume that has both. Enter `v1 p1 1760 b 3apr John s Wm + Mary Hartley`, `d 2apr Hy Lee 60y`, `p3 1766 b 3jun John s Wm + Mary Hartley` and `d 4jun Job Lee 60y`. Alt+T on the baptism's gap ends both gaps, and the export says that John's burial was searched for twice.
7. **Alt+Z after a move removes the last search or match,** and there's no redo. Enter `nil p1 twice Holt, ink faded` and `move 5-7 p3`, and press Alt+Z. The move stays, and the search and its words are gone. The status line does say so.
8. **Where you left off doesn't follow a move.** Enter `move 5-7 1766`, press Alt+Enter, enter `move 5-7 p3`, and press Alt+D. The line returns to p2, the page that was wrong.
9. **Two misreadings look right in the read-back.** `20 Betty d Tho Henry + Eliz Holt` takes the father's middle name for the surname, so she isn't matched with the Holts. `3apr John son of Wm Hartley` is one person with a long forename and no parents.
10. **An undecided match closes a gap,** as README.md's limits say, even one that's only "possible". `p2 1763 2jun Betty d Wm Hartley` closes Wm and Mary Hartley's of 1760–1766.
