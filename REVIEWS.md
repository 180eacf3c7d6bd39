# Reviews

## 2027-01-09, of c9d874c

**Tried, in Chromium, with nothing found.** 140 generated carpets on all five courses, against a model
written from README.md: the ending, awards, marks and inspected stops, and the marks after three slides.
Odd and broken links, full storage, coming back to a page after another tab's changes, 1,200 slides in a
row, the replay's slider, shortcuts in the menu and the help, and clicks on both faces of the carpet at
five widths. Then I pressed things twice without moving the pointer, which found bugs 1 to 3.

### Bugs, worst first

Each starts in a new browser, on Orchard Hop's first carpet. The two presses were 0.6 s apart.

1. **Pressing "Remove a row" or "Add a row" twice makes a different change to the pattern.** At
   1280 × 1000, 1366 × 768 or 1920 × 1080, click "Remove a row" twice without moving the mouse.
   - Right: 6 rows, `r1r2g3g4g4g3r2r1-b134b234b123j124j124b123`. Repeated clicks are the only way to
     change the size by more than one.
   - Seen: the second click lands on "Slide back", as does a third. The loom saves 7 rows in another
     order, `r1r2g3g4g4g3r2r1-b234b134b234b123j124j124b123`, and nothing says that it slid.
   - Likewise, a second click on "Add a row" lands on "Row 9 raises frame 6", and saves a ninth row of
     `b1346`. On a phone, 390 × 844, the third tap on "Remove a row" is "Slide right".
2. **On a phone or tablet, the loom jumps at the first mend after a flight.** At 820 × 1180 with touch,
   fly to the end. With the result card on the screen, tap "Thread 3 over row 2" twice in one place.
   - Right: the crossing turns over and back, which gives the first carpet, as it does on a wide screen.
   - Seen: the second tap lands on "Thread 3 over row 8", and the loom saves both changes,
     `r1r2g3g4g4g3r2r1-b134b24b123j124j124b123b234b14`. At 390 × 844, with that square in the middle of
     the screen, the second tap is "Add a thread".
3. **On a phone, "Click again for the one that crosses it" follows the wrong row.** At 390 × 844, scroll
   the flat carpet to the middle of the screen. Tap where thread 3 crosses row 18, twice.
   - Right: Thread 3 and then Row 18, as the hint and README.md say.
   - Seen: the carpet moves down 27 px after the first tap, and the second follows Row 15.
4. **After a slide and a change of size, the log names the wrong threads with no warning.** Fly to the
   end, Slide left, and Remove a row.
   - Right: README.md says that the notes keep their places from the flight, "and the loom's key says so".
   - Seen: the log still says "4 pulled free: threads 2, 3, 6, 7", which are now 1, 2, 5 and 6. Nothing
     on the page says that the numbers differ, and threads 3 and 7 lost no copy.
5. **Undo forgets all but the last 1,000 steps.** Open `?pattern=g1r2j3-b1b2`, click "Row 1 raises frame
   6", slide left 1,000 times, and Undo until it's disabled.
   - Right: the first carpet. README.md says that steps last until a reload or another tab's change.
   - Seen: Undo ends after 1,000 steps, at `g1r2j3-b16b2`. Every click on the loom is a step, so a long
     sitting on one course could get there.

### For the owner to decide

README.md allows both of these, but they could mislead a player.

- **After a slide, an account compares two different threads.** Fly, Slide left, and click the "−2" on
  thread 2. The ring goes on thread 3, which has no mark, and the account says "9 catches as flown, and
  18 as woven now", and that it pulled free. That reads as if the slide had mended it, but the weak thread
  is now thread 2, with the same 9 catches.
- **A thread that never flew can be blamed.** Fly, remove two threads and add two. The new thread 7 is a
  copy of thread 1, which lost nothing, yet it's marked "−2".

## 2027-01-09, a second look, of b0e8928

The code is as it was for the review above, and its findings aren't repeated here.

**Tried, in Chromium, with nothing found.** Storage that's blocked outright, Share over plain HTTP, the
focus and the shortcuts around the slider and the list of threads, long result cards on short screens,
a 12 by 12 repeat at 320 px, and a whole flight in real time with the sound on. 1,250 random presses on
the five courses gave no error, and the yarn used and the woven lift matched a separate model. In that
model alone, I also checked which hazard the advice picks, on some 5,900 carpets near the book's weaves.

### Bugs, worst first

Each starts in a new browser.

1. **Opening two shared links at once loses one of the carpets, and its tab says that it loaded.** Open
   `?course=thicket&pattern=g1r2-b1b2` and `?course=strait&pattern=g1r2j3-b12b23b13` in two new tabs
   together, as "Open all" on a folder of bookmarks would.
   - Right: each pattern on its own course's loom. README.md says "Loading a pattern loses none".
   - Seen: one tab says "A shared pattern is on the loom", but shows its course's first carpet. The
     shared one isn't saved or set aside, Undo and Redo are disabled, and the link has gone from the
     address. A player would take the first carpet for their friend's.
   - It happened in all 16 tries with the tabs opened up to 50 ms apart, and in none of 12 at 150 ms or
     more. Of five links at once, for five courses or for one, just one was kept. The player's own
     earlier pattern was never lost.
2. **When the browser won't copy a link, the one that's offered runs off the screen, with the button
   that closes it.** Deny the page the clipboard, open Thorn Valley and press Share.
   - Right: a link that can be read in full, in a notice that can be closed.
   - Seen: at 1280 × 800, all three lines are cut off at the window's edge, the first at "http:", and
     the × is 137 px beyond it. At 390 × 844 it's 186 px beyond. There, waiting, Escape, a tap and a
     swipe all leave the notice where it is, over the foot of the page.
3. **In high contrast, the loom shows no opened crossings, and courses look won.** Turn on forced
   colors (I used Chromium's emulation), and fly Orchard Hop's first carpet to the end.
   - Right: the 8 marked crossings on the loom, and no award on any tab.
   - Seen: the advice says "Between the pink dots on the loom", and there are none. The other four
     courses' tabs each show three solid stars. The spools and the four wools are all blank, so the
     spools don't say which threads are magic.
4. **A thread stays lit with nothing pointing at it.** Fly Orchard Hop's first carpet to the end. With
   the keys, go to thread 2's spool and up to its "−2". Press F to fly again, and move the focus out of
   the loom.
   - Right: no highlight, as when the focus leaves any other square.
   - Seen: thread 2's copies stay lit, and so do Thorn Valley's once that course is opened.

### For the owner to decide

README.md allows both of these, but they could mislead a player.

- **The advice can ask for what can't work.** Fly `r1r2j3g4-b123b234b134b124` on Orchard Hop, which is
  Twill with one spool changed. It hits the wall of 230, and the card says only "Keep the magic threads
  on top for more of their crossings". It has 216 magic yarn, so it would fail with all of that on top.
  It needs another magic thread, and the spool has room, but no advice ever says so.
- **While a stop is inspected, the gauges beside it are of another moment.** Fly Orchard Hop's first
  carpet to the end, and inspect stop 3. The caption says "4 threads lost", and just below it the gauges
  say 8 lost and 216 lift. Those are from the end of the flight, and nothing says so.
