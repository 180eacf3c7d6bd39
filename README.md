# Test Flight for a Carpet

This is a puzzle game for the browser. You set up a loom's repeating pattern, weave a flying carpet from
it, and find out in the air which threads were never properly caught. Magic yarn lifts wherever it shows
on top, so you want it in long stretches, but those are just what crows, thorns and gusts get hold of.

## Running it

It's a web page written in Stet, whose pages are experimental. It has only been tried in Chromium.

    stet run --watch       # serves it at http://127.0.0.1:8080, with Node 22.15 or later
    stet test --scripts    # needs Chromium, and Python 3.10 or later
    stet prove
    stet release           # writes the site to site/dist

## A first flight

A new browser opens on Orchard Hop, the first of five courses. Each course's first carpet has a flaw.

1. Press **Weave and fly**, and watch, or press **Skip to the end**. The result card says "Hit the wall
   with only 216 lift. Lost 8 threads."
2. Look at the loom. Each "−2" marks a thread that pulled free in two places on the carpet, and the pink
   dots are where the crows pulled the weave open. Between the dots, the yarn ran too far on top.
3. Tuck it under. In the block of arrows on the right of the loom, click the third square of row 1 and
   the second square of row 4. A screen reader calls them "Row 1 raises frame 3" and "Row 4 raises frame 2".
4. Fly again. The card says "Safely home" and "Landed with 294 lift."

That wins two of the three awards that each course has: come home, and lose no thread. The third is to
bring back the star, which takes more lift. Awards are given as the carpet lands.

## The loom

A carpet has 24 lengthwise **threads** and 36 crosswise **rows**. The rules for holding and losing a
thread go for rows too. You set only the **repeat**, a block of 2 to 12 threads by 2 to 12 rows, and the
loom fills the carpet with copies of it.

Each lengthwise thread is tied to one of six **frames**, which lifts all of its threads together, and each
row raises the frames that you choose. At a **crossing**, where a thread meets a row, the thread is on
top exactly when that row raises its frame.

The **draft** is the grid of squares on the loom that shows all this. The rings at its top tie threads to
frames, the arrows on its right raise frames, and the block that they both line up with shows the crossings.
Any of these changes is a **mend**:

- Click a square to change it. A click on a crossing raises or lowers that thread's whole frame for that row.
- Choose a yarn, and click a numbered spool to give it to that thread or row. Gold is magic, and the rest are wool.
- Add or remove a thread or a row at the end of the repeat.
- **Slide** the repeat, which changes only where it starts. Left and right move every thread one place,
  with its yarn and frame. Forward and back move every row, with its yarn and raised frames. The one at
  the end goes round to the other end. Left and right are the loom's, even while the carpet is turned over.

You can also start from a weave in the **Pattern book**. Each change is one step for **Undo**, and one that
leaves the pattern as it was does nothing at all. Each course keeps its last 1,000 steps, until the page
is reloaded or another tab changes that course's loom.

## The rules of a flight

A course is a series of **stops**, and crows, thorns and gusts are its **hazards**. Nobody steers, and
nothing is random.

- **The spool.** Each course has only so much magic yarn, and a pattern that needs more can't be flown.
  Each magic thread of the carpet takes 36, and each magic row 24. SPEC.md sets no such limit, but without
  one an all-magic plain weave would win every course.
- **Lift.** Each crossing where magic yarn shows on top gives 1 lift. Where the top thread has gone,
  the one below shows, so losing wool can add lift.
- **Tilt.** Each such crossing raises its own side. Its leverage is how many more threads lie to one
  side of it than to the other: up to 23 across the carpet, and 35 along it. Opposite sides cancel.
  Each 100 left over across is 1° of roll, and each 150 along is 1° of pitch, both rounded toward 0.
  The tilt is the larger of the two.
- **Snags.** A **stretch** is a run of crossings for which a thread stays on one face of the carpet. Each
  hazard takes those that are as long as its reach, or longer. Crows take those on top and thorns those
  underneath, if any part lies in their patch of the carpet. Gusts take those on both faces of the
  outermost thread. A snag pulls open the crossing at each end, which then grips neither thread. Crows
  and thorns strike once. A gust has three puffs, and loose threads go after each, so it can fray an
  edge inward.
- **Unraveling.** A thread has a **catch** each time that it changes between over and under, among the
  crossings that still grip. With fewer than 4 catches it pulls free. The threads that it crossed
  each lose a crossing, and may follow.
- **Falls.** A carpet is judged once at each stop, after any damage there. It comes down below 150
  lift or past 20°, at a wall that needs more lift, or at a gate that allows less tilt. It picks the
  star if it has at least that much lift there.

## Finding out what went wrong

A flight leaves **marks** on the loom, for the threads that pulled free and the crossings that were pulled
open. It leaves **notes** in the log, which is the numbered list of stops. You can rewind, or replay any
stop from the log.

The result card gives advice. If a carpet lost threads and fell at a stop that it would also have failed
undamaged, the advice says so first, with the woven lift or tilt and the limit that it misses.

The carpet is also laid flat beside the loom, where you can look closer. None of this is saved, or changes
a pattern, Undo, a flight or an award.

- **Point** at a square of the draft, or move to it with the keys, to light up its threads in the carpet.
- **Turn over** flips the flat carpet left to right, with its marks and highlights, and advice about thorns
  points to it. Each crossing then shows its lower thread, or the other if that has gone. A new flight
  turns it face up, and so does inspecting crows, while inspecting thorns turns it over. Nothing else
  turns it, not even another course.
- **Inspect** is offered in the log at each stop that did damage, once the replay has finished it. The loom
  and the carpet then show only the crossings opened, the threads lost and the stretches taken there. The
  flat carpet is drawn as it reached the stop, and the hazard's patch is outlined in place of the repeat.
  For a gust, that's the outermost thread of the carpet that's drawn. Rewinding to before the stop
  finished ends the inspection, as do **Whole flight**, a new flight and another course.
- **Follow a thread** lights it on the carpet, and its source on the loom, until it's put down or another
  course is opened. There are three ways to choose one:
  - Pick it from the list under the carpet, where letters pick a thread and aren't shortcuts.
  - Click a crossing of the carpet. That gives the thread that's marked as lost, or else the one that
    shows, or the other if that one is already followed.
  - Click a "−N" mark, which the arrow keys reach from its spool. That gives the first of those copies to
    go, the leftmost or frontmost in a tie.
- A followed thread's **account** gives its catches as woven, and a line for each stop that cost it catches
  or freed it, as far as the replay has got, even partway through a stop. A catch goes either to a
  crossing that was pulled open or to another thread that pulled free, and threads that go at the same
  moment cost each other nothing.

### The last flight, while you mend

- **The result card** shows only on the very pattern that flew, and **the notes** on that pattern and those
  that were mended from it. **The marks** show when the notes do, unless the repeat has another size. An
  inspected stop, the offer to inspect one and an account's lines all come and go with the marks.
- **Going to any other pattern only hides the flight.** It comes back as it was if you return by Undo or
  Redo, or load the very pattern that flew. Opening another course drops it, and a new flight replaces it.
- **On a mended pattern,** the flat carpet shows the new weave with no damage, though an inspected stop
  keeps its outline. An account gives the catches both as flown and as woven now.
- **Marks slide with their threads,** so that none comes to blame a neighbor, but the notes keep the
  numbers that they had in flight. While slid marks show, the key under the draft says so. On the very
  pattern that flew, the marks are where that flight left them, however it was reached.
- **After a slide,** a followed thread keeps its place on the carpet. Its account tells the flight of the
  same thread in the same copy of the repeat, and says where that flew if it was elsewhere. If no such
  copy flew, it gives only the catches as woven. A "−N" mark leads to its own thread, in the copy of the
  repeat where the first went, or to its last copy if that place is off the carpet.
- **A thread that's added in place of one that was removed** takes that one's marks, and the account that
  goes with them.

## Sharing a carpet

**Share** copies a link to the pattern on the loom. This one has the carpet that came home above:

    http://127.0.0.1:8080/?course=orchard&pattern=r1r2g3g4g4g3r2r1-b14b234b123j14j124b123b234b134

The course is `orchard`, `thicket`, `strait`, `bazaar` or `tour`, in the order of the list below. If it's
missing or unknown, the link is for the course that was open last.

The pattern gives the threads from left to right, a dash, and then the rows from front to back. Each
begins with a letter for its yarn: `g` for magic gold, `r` for red, `b` for blue, `j` for green or `w` for
gray. Then a thread has the frame that it's tied to, and a row has all the frames that it raises, if any.
So `g3` is a magic thread on frame 3, and `b14` is a blue row that raises frames 1 and 4.

A link puts its pattern on its course's loom, and then leaves the address. That holds for any number that
are opened at once, and of several for one course, all but one are set aside in the pattern book. From
then on it's like any pattern on the loom, which a mend or Undo replaces without setting it aside.

## What the browser keeps

- **Each course has its own loom,** whose pattern is saved as it changes.
- **A carpet becomes your best** on a course only when it wins more awards than the best so far. A tie
  leaves the best as it was, whichever awards each won. So a course's count of awards never goes down,
  and a carpet that has once been its best can always be loaded from its pattern book.
- **A pattern is set aside** when a link or the pattern book replaces it on a loom, or when it's beaten as a
  best. It's added to the end of the course's pattern book, unless it's already there as a weave or set
  aside. They all stay, with no limit and no way to remove one.
- **Saving has limits.** If two tabs save at the same moment, a link is never lost, but a mend, a load
  from the book or a new best can be. A browser that's killed can lose its last minute of saves, links
  included. Each link that's loaded takes up to 250 characters of storage for good. If storage is full or
  blocked, a link's pattern is shown, but the tab says that it couldn't keep it, and leaves the link in
  its address.

## On the screen

- **The loom holds still.** What's pressed on it to change the pattern stays under the pointer or the
  finger. So its tools are above the draft, and after a press the page keeps the length that it needs
  to stay where it's scrolled. Under 900 pixels wide, where the result card is above the loom, the card's
  room is kept from the start of a flight, and holds the course's briefing while the card doesn't show.
- **In high contrast,** the draft, the yarns and the key keep their own colors. In any colors, an award
  that's been won is a solid star, and one that hasn't is hollow.

## Known flaws

- After a slide and a change of size, the log still numbers threads as they flew, and nothing says so.
- On a phone, the carpet can move after a first tap, so a second tap follows the wrong row.
- When the browser denies the clipboard, Share's notice runs off the screen.
- Flying again while the focus is on a "−N" mark leaves that thread lit.

## The courses

A course is the same for every player, so a shared carpet flies as it did for its maker. These are
the stops in order. A wall or a star has the lift that it takes, a gate the tilt that it allows, and a
hazard its reach and its place. A test reads this list, and fails if the program differs from it.

- **Orchard Hop**, spool 432
  1. Take-off
  2. Wall, 230
  3. Crows, 6 or more, in the 7 threads on the left
  4. Star, 340
  5. Crows, 6 or more, in the 8 threads in the middle
  6. Wall, 270
  7. Home
- **Thorn Valley**, spool 432
  1. Take-off
  2. Thorns, 4 or more, in the 11 rows at the back
  3. Wall, 260
  4. Thorns, 4 or more, in the 7 threads on the right
  5. Crows, 8 or more, in the 8 threads in the middle
  6. Star, 370
  7. Wall, 330
  8. Home
- **Windy Strait**, spool 432
  1. Take-off
  2. Gust, 3 or more, on the left edge
  3. Crows, 7 or more, in the 11 rows at the back
  4. Gust, 3 or more, on the front edge
  5. Star, 355
  6. Gust, 3 or more, on the right edge
  7. Wall, 310
  8. Home
- **Needle Bazaar**, spool 360
  1. Take-off
  2. Gate, 5°
  3. Crows, 7 or more, in the 7 threads on the right
  4. Gate, 2°
  5. Star, 295
  6. Wall, 250
  7. Gate, 0°
  8. Home
- **Grand Tour**, spool 576
  1. Take-off
  2. Thorns, 5 or more, in the 7 threads on the left
  3. Gust, 3 or more, on the right edge
  4. Crows, 6 or more, in the 11 rows at the front
  5. Gate, 3°
  6. Thorns, 5 or more, in the 8 threads in the middle
  7. Gust, 3 or more, on the left edge
  8. Star, 450
  9. Wall, 400
  10. Home

## What's proved

These hold for every pattern, on any route. The claims are in site/src/rules and verdict.stet.

The proofs stop at the rules. That the page gives a rule the right pattern, flight and course, and then
shows its answer, is only tested. So are the words of the log, the card and the advice.

**The carpet**

- Every crossing is over or under as the loom's settings say, and no damage turns one over. Raising
  or lowering a frame for a row turns over that frame's crossings in that row, and no others.
- On either face, a crossing shows its nearer thread, or the other if that has gone.
- Lift, roll and pitch are just as the rules above say. With no magic yarn left there are none, and a
  carpet of wool alone never comes home.

**A flight**

- A course refuses to fly a pattern exactly when it needs more than the spool holds.
- A hazard snags exactly the stretches that the rules say, by their length, face and place. That opens
  the crossings at their ends, and nothing else opens one. A gust strikes three times and any other
  hazard once, or fewer only if there's nothing to take.
- A thread is lost only when it has fewer than 4 catches, and it never comes back. Damage never adds a
  catch. Every thread with too few has gone before the carpet is judged at a stop, and the count of
  lost threads is exact.
- A carpet meets the stops in order, and passes each exactly when its lift and tilt allow. One that
  comes home has passed them all, a fall has the right cause, and every flight ends.
- A carpet that doesn't come home wins nothing. One that does wins "Lose no thread" exactly when it
  has them all, and the star exactly when it had the lift for it at the star's stop.

**What went wrong**

- Each lost thread is counted once, against the thread of the pattern that it was woven from. A
  crossing of the pattern counts as pulled open exactly when one of its copies is.
- Each opened crossing and lost thread belongs to exactly one stop, the one where it happened. A stop's
  stretches are just those taken there, each on the face where it lay. They cover a crossing of the
  pattern exactly when they run through one of its copies.
- A thread's account adds up at every moment of a replay. Its woven catches, less those listed as gone,
  are what it has, or had when it pulled free. The last line gives that number, and says whether it has
  pulled free. The lines are in order, with at most one for a stop. Which stop and which cause each catch
  is put down to is only tested, as are the numbers left on earlier lines.
- A "−N" mark picks the first of its copies to go, the leftmost or frontmost in a tie.
- A carpet earns the "Even undamaged" warning exactly when it lost threads, and would have failed the
  same stop without any damage. The warning's figures are its woven lift or tilt, and a limit that it
  misses there.
- The advice picks a hazard only if that hazard would snag the carpet that it's asked about. That it's
  asked about the carpet as woven, and the hazards up to the first loss, is only tested.

**Mending**

- A slide moves every thread, or every row, one place in its direction, and the one at the end goes
  round. None is added, dropped or altered, and the opposite slide gives back the same pattern.
- Any other mend changes, adds or removes one thread or row at most. That it makes the change that you
  asked for is only tested.
- A flight's marks apply only to the pattern that flew, and to those of the same size that were mended
  from it.
- A slide moves the marks along with their threads, and other mends leave them in place, even where a
  thread is changed or replaced. On the very pattern that flew, they're where the flight left them.
- A "−N" mark leads to a copy of the thread that it's on. That's the one in the repeat where its first
  copy went, or the last if that repeat has none.
- An account is given the flight of the same thread in the same repeat, and none exactly when no such
  copy flew. No two threads are given the same one. Threads are traced as the marks are, so one that's
  changed or replaced counts as the same thread.

**What's kept**

Patterns are saved as text, and these rules are proved of that text. That it reads back as the same
pattern, is listed in the pattern book and outlasts a reload is only tested.

- Loading a pattern loses none. Each that was on a loom or set aside is still on it, set aside or a
  weave in the book. Saving a mend changes that loom alone.
- Whichever tab's save stood, each stored link that it lacks ends up on its loom or in that course's
  book. That loses no pattern, and a link that the save has already received isn't loaded again.
  That each link is stored, and what its tab says, are only tested.
- A carpet becomes a course's best exactly when it won more awards than the best so far, and no other
  course's best changes. No count of awards goes down. A carpet that has been a best is still the best,
  set aside or a weave in the book.

**The program as a whole**

- Reading a pattern from a link, mending one and working out its flight never panic. That the rest of
  the page doesn't is only tested. There, the limits on a repeat's size, and on frame and thread
  numbers, are checked at run time wherever the compiler can't prove them.
- Nowhere on the page does a flight start without the spool's check, or a course open except through
  the function that drops the last flight.

## What's only tested

- Whole flights agree with a second, plain version of the rules, on generated patterns: the lost
  threads, open crossings, lift and tilt at each stop, and the fall and the awards.
- All 60 threads' accounts agree with that version too, line by line.
- Turning over, inspecting and following change no pattern, Undo, flight or award. Tests also cover when
  each is offered, hides and ends, what's outlined, and which thread a click on the carpet gives.
- The courses' spools and stops are as listed above, all three awards can be won on each, and no first
  carpet comes home. The first flight above goes as it's told.
- The page remembers what each pattern was mended from, through Undo, Redo, loads and another tab's
  changes, and shows the marks and notes by that.
- Each slide button slides its own way, by pointer, touch and keys, and is saved as one step for Undo.
  A pattern flies the same whether it was slid or set by hand.
- What's pressed on the loom stays where it is, on six screens, at every size of repeat, and before,
  during and after a flight.
- The page asks for the right thread's account after a slide, going by labels tied to the threads.
- Links that are opened at once are all kept, in simulated races and in tabs that really race.
- The loom, its key and the awards show in light and dark high contrast. That's with Chromium's
  emulation of it, and no real system's theme has been tried.
- Undo and Redo agree with a plain model of two tabs on two courses. The bests, the awards and the order
  of what's set aside agree with another.
- A carpet that has been seen to land has its awards. Each page test checks that after every event.
- Each square of the draft changes its own setting, a pattern reads back from its link or its save, and
  a flight can be paused, rewound and replayed.
- Tests read back the gauges, the log, the marks on the loom and some pixels of both canvases. The rest
  of the artwork was checked by eye. The sound runs in a test, but nobody has listened to it.

## The code

| In site/src | |
|-|-|
| rules/ | The pattern, its lineage, the saved looms and bests, the cloth, the flight and its accounts, with no vars or views |
| timeline, story, verdict | A flight as movement and as words |
| workshop, brush, history | The open course and its pattern, the chosen yarn, and Undo |
| saving, trophies, sharing | The saved looms, the bests, and links. saving.stet says why a link can't be lost |
| trial, marks, inspector, sound | The last flight, what it left on the loom, how the carpet is looked at, and the sound |
| paint/ | The two canvases |
| views/ | The markup and its styles. Read steady.stet before you add anything above the loom |

The scripts in test/ drive the built site in Chromium, since a page test can't force colors or have
tabs race.

The page uses Stet's look, icons, tabs, menus, dialog, toasts, shortcuts and undo. The loom's grid is
its own: extra/data_table is for rows of records and widgets/list_keys moves along one axis, where a
weaver's draft is several blocks of buttons that have to line up both ways. The thread to follow is
picked in the browser's own select, since widgets/combobox would bring up a phone's keyboard over the
carpet. An account is a few sentences, so it's no table. The carpet isn't in extra/zoomable, since all
of it fits a phone and a drag there should scroll the page.
