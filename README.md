# Test Flight for a Carpet

Set up a loom's repeating pattern, weave a flying carpet from it, and find out in the air which
threads were never properly caught. Magic yarn lifts wherever it shows on top, so you want it in long
stretches, and long stretches are just what crows, thorns and gusts get hold of.

It's a web page written in Stet, whose pages are experimental. It has only been tried in Chromium.

    stet run --watch    # serves it at http://127.0.0.1:8080, with Node 22.15 or later
    stet test           # the page's tests need Chromium
    stet prove
    stet release        # writes the site to site/dist

## How to play

1. Press **Weave and fly**. The first carpet on each of the five courses has a flaw.
2. Look at the loom. It marks the threads that pulled free and the crossings that were pulled open,
   and the log numbers the stops and says where each went. You can rewind, or replay any stop from it.
   Point at a square, or move to it with the keys, to light up its threads in the carpet.
   **Turn over** shows the underside, **Inspect** in the log shows one stop's damage, and **Follow a
   thread** tells where its catches went.
3. Mend the pattern. Tie threads to frames, choose the frames that rise for each row, change the
   yarns and the size of the repeat, slide it along, or start from the pattern book. Then fly again.

Each course has three awards: come home, lose no thread, and bring back the star. They're given as
the carpet lands. The browser keeps your pattern and your best carpet for each course, and **Share**
copies a link to the one on the loom.

## The rules

The carpet is 24 threads wide and 36 rows long. Nobody steers, and nothing is random.

- **Crossings.** A lengthwise thread is over a row exactly when that row raises its frame.
- **Lift.** Each crossing where magic yarn shows on top gives 1 lift. Where the top thread has gone,
  the one below shows, so losing wool can add lift.
- **Tilt.** Each such crossing raises its own side. Its leverage is how many more threads lie to one
  side of it than to the other: up to 23 across the carpet, and 35 along it. Opposite sides cancel.
  Each 100 left over across is 1° of roll, and each 150 along is 1° of pitch, both rounded toward 0.
  The tilt is the larger of the two.
- **Falls.** A carpet is judged once at each stop, after any damage there. It comes down below 150
  lift or past 20°, at a wall that needs more lift, or at a gate that allows less tilt. It picks the
  star if it has at least that much lift there.
- **Snags.** Each hazard takes stretches that are as long as its reach, or longer. Crows take those
  on top and thorns those underneath, if any part lies in their patch: the 7 threads on the left or
  the right, the 8 in the middle, or the 11 rows at the front or the back. Gusts take those on both
  faces of the outermost thread. A snag pulls open the crossing at each end, which then grips neither
  thread. Crows and thorns strike once. A gust has three puffs, and loose threads go after each, so
  it can fray an edge inward.
- **Unraveling.** A thread is caught each time that it changes between over and under, among the
  crossings that still grip. With fewer than 4 catches it pulls free. The threads that it crossed
  each lose a crossing and may follow, and at an edge the next thread in is left open to the wind.
- **The spool.** The brief sets no limit on magic yarn, but an all-magic plain weave would win every
  course. So each course has a spool, and a pattern that needs more can't be flown. Each magic thread
  of the carpet takes 36, and each magic row 24.
- **Sliding** changes only where the repeat starts. Left and right move every lengthwise thread one
  place, with its yarn and frame, and forward and back move every row, with its yarn and raised frames.
  The one at the end goes round to the other end. Left and right are the loom's, even while the carpet
  is turned over. A slide is a mend, and one that leaves the pattern as it was does nothing at all.
- **The marks.** The last flight's marks and notes show only on the pattern that flew, and on those
  that were mended from it. Going to any other, by Undo, Redo or the pattern book, only hides them.
  Going back by Undo or Redo, or loading the very pattern that flew, shows them as they were, and on
  that pattern the result card too. The marks also hide while the repeat has another size. Opening
  another course drops the flight, and a new flight replaces it.
- **Marks slide with their threads,** so that none comes to blame a neighbor. The log's notes keep the
  numbers that they had in flight. On the very pattern that flew, the marks
  are where that flight left them, however it was reached. A thread that's added in place of one that
  was removed takes that one's marks, and the account that goes with them.
- **The loom holds still.** What's pressed on it to change the pattern stays under the pointer or the
  finger. So its tools are above the draft, and after a press the page keeps the length that it needs
  to stay where it's scrolled. Under 900 pixels wide, where the result card is above the loom, the card's
  room is kept from the start of a flight, and holds the briefing while the card doesn't show.
- **High contrast.** With forced colors on, the draft, the yarns and the key keep their own colors. In any
  colors, an award that's been won is a solid star, and one that hasn't is hollow.
- **Undo.** Each course keeps its last 1,000 steps for Undo. They last until the page is reloaded, or
  another tab changes that course's loom.
- **Your best.** A carpet becomes a course's best only when it wins more awards than the best so far.
  A tie leaves the best as it was, whichever awards each won. So a course's count of awards never goes
  down, and a carpet that has once been its best can always be loaded from its pattern book.
- **Set aside.** When a link or the pattern book replaces the pattern on a loom, or a best is beaten,
  that one is added to the end of the course's pattern book, unless it's already there as a weave or
  set aside. They all stay, with no limit and no way to remove one.
- **Links.** A link puts its pattern on its course's loom, and then leaves the address. That holds for
  any number that are opened at once, and of several for one course, all but one are set aside. From
  then on it's like any pattern on the loom, which a mend or Undo replaces without setting it aside.
  If the browser's storage is full or blocked, the pattern is shown, but the tab says that it couldn't
  keep it, and leaves the link in its address. Each link that's loaded takes up to 250 characters of
  that storage for good.
- **Limits of saving.** If two tabs save at the same moment, a link is never lost, but a mend, a load
  from the book or a new best can be. A browser that's killed can lose its last minute of saves, links
  included.
- **The advice.** If a carpet lost threads and fell at a stop that it would also have failed undamaged,
  the card's advice says so first, with the woven lift or tilt and the limit that it misses. Advice
  about thorns points to **Turn over**.

## Looking closer

Nothing here changes a pattern, Undo, a flight or an award, and none of it is saved.

- **Turning over** flips the flat carpet left to right, with its marks and highlights. Each crossing
  then shows its lower thread, or the other if that has gone. A new flight turns it face up, and so
  does inspecting crows, while inspecting thorns turns it over. Nothing else turns it, not even
  another course.
- **Inspecting** is offered at each stop that did damage, once the replay has finished it. The loom and
  the carpet then show only the crossings opened, the threads lost and the stretches taken there. Each
  opened crossing and lost thread belongs to exactly one stop. The flat carpet is drawn as it reached
  the stop, and the hazard's patch is outlined in place of the repeat. For a gust, that's the outermost
  thread of the carpet that's drawn. Rewinding to before the stop finished ends the inspection, as do
  a new flight and another course.
- **Following** a thread lights it on the carpet, and its source on the loom, until it's put down or
  another course is opened. Choose it from the list under the carpet, where letters pick a thread and
  aren't shortcuts, or on the carpet itself. There a crossing gives the thread that's marked as lost,
  or else the one that shows, or the other if that one is already followed. A "−N" mark on the loom
  gives the first of those copies to go, the leftmost or frontmost in a tie. After a slide it gives its
  own thread in the repeat where that copy went, or its last copy if that place is off the carpet. The
  arrow keys reach a mark from its spool. Through a slide, a followed thread keeps its place on the carpet.
- **An account** gives a thread's catches as woven, and a line for each stop that cost it catches or
  freed it, as far as the replay has got, even partway through a stop. A catch goes either to a
  crossing that was pulled open or to another thread that pulled free, and threads that go in the same
  wave cost each other nothing. The woven catches, less those listed as gone, are exactly what the
  thread has, or had when it pulled free.
- **While mending,** a stop's damage, the offer to inspect it and an account's lines stay, hide and
  return as the marks do. On a mended pattern the flat carpet shows the new weave with the outline and
  no damage, and the account gives the catches both as flown and as woven now. After a slide, it tells
  the flight of the same thread in the same repeat, and says where that flew if it was elsewhere. If no
  such copy flew, it gives only the catches as woven.

## Known flaws

- After a slide and a change of size, the log still numbers threads as they flew, and nothing says so.
- On a phone, the carpet can move after a first tap, so a second tap follows the wrong row.
- When the browser denies the clipboard, Share's notice runs off the screen.
- Flying again while the focus is on a "−N" mark leaves that thread lit.

## The courses

A course is the same for every player, so a shared carpet flies as it did for its maker. These are
the stops in order. A wall or a star has the lift that it takes, a gate the tilt that it allows, and a
hazard its reach and its place. A test reads this list, and fails if the program differs from it.

- **Orchard Hop**, spool 432
  1. Take-off
  2. Wall, 230
  3. Crows, 6 or more, in the 7 threads on the left
  4. Star, 340
  5. Crows, 6 or more, in the 8 threads in the middle
  6. Wall, 270
  7. Home
- **Thorn Valley**, spool 432
  1. Take-off
  2. Thorns, 4 or more, in the 11 rows at the back
  3. Wall, 260
  4. Thorns, 4 or more, in the 7 threads on the right
  5. Crows, 8 or more, in the 8 threads in the middle
  6. Star, 370
  7. Wall, 330
  8. Home
- **Windy Strait**, spool 432
  1. Take-off
  2. Gust, 3 or more, on the left edge
  3. Crows, 7 or more, in the 11 rows at the back
  4. Gust, 3 or more, on the front edge
  5. Star, 355
  6. Gust, 3 or more, on the right edge
  7. Wall, 310
  8. Home
- **Needle Bazaar**, spool 360
  1. Take-off
  2. Gate, 5°
  3. Crows, 7 or more, in the 7 threads on the right
  4. Gate, 2°
  5. Star, 295
  6. Wall, 250
  7. Gate, 0°
  8. Home
- **Grand Tour**, spool 576
  1. Take-off
  2. Thorns, 5 or more, in the 7 threads on the left
  3. Gust, 3 or more, on the right edge
  4. Crows, 6 or more, in the 11 rows at the front
  5. Gate, 3°
  6. Thorns, 5 or more, in the 8 threads in the middle
  7. Gust, 3 or more, on the left edge
  8. Star, 450
  9. Wall, 400
  10. Home

## What's proved

These hold for every pattern, on any route. The claims are in site/src/rules and verdict.stet.

The proofs stop at the rules. That the page gives a rule the right pattern, flight and course, and then
shows its answer, is only tested. So are the words of the log, the card and the advice.

**The carpet**

- Every crossing is over or under as the loom's settings say, and no damage turns one over. Raising
  or lowering a frame for a row turns over that frame's crossings in that row, and no others.
- On either face, a crossing shows its nearer thread, or the other if that has gone.
- Lift, roll and pitch are just as the rules above say. With no magic yarn left there are none, and a
  carpet of wool alone never comes home.

**A flight**

- A course refuses to fly a pattern exactly when it needs more than the spool holds.
- A hazard snags exactly the stretches that the rules say, by their length, face and place. That opens
  the crossings at their ends, and nothing else opens one. A gust strikes three times and any other
  hazard once, or fewer only if there's nothing to take.
- A thread is lost only when it has fewer than 4 catches, and it never comes back. Damage never adds a
  catch. Every thread with too few has gone before the carpet is judged at a stop, and the count of
  lost threads is exact.
- A carpet meets the stops in order, and passes each exactly when its lift and tilt allow. One that
  comes home has passed them all, a fall has the right cause, and every flight ends.
- A carpet that doesn't come home wins nothing. One that does wins "Lose no thread" exactly when it
  has them all, and the star exactly when it had the lift for it at the star's stop.

**What went wrong**

- Each lost thread is counted once, against the thread of the pattern that it was woven from. A
  crossing of the pattern counts as pulled open exactly when one of its copies is.
- Each opened crossing and lost thread belongs to exactly one stop, the one where it happened. A stop's
  stretches are just those taken there, each on the face where it lay. They cover a crossing of the
  pattern exactly when they run through one of its copies.
- A thread's account adds up at every moment of a replay. Its woven catches, less those listed as gone,
  are what it has, or had when it pulled free. The last line gives that number, and says whether it has
  pulled free. The lines are in order, with at most one for a stop. Which stop and which cause each catch
  is put down to is only tested, as are the numbers left on earlier lines.
- A "−N" mark picks the first of its copies to go, the leftmost or frontmost in a tie.
- A carpet earns the "Even undamaged" warning exactly when it lost threads, and would have failed the
  same stop without any damage. The warning's figures are its woven lift or tilt, and a limit that it
  misses there.
- The advice picks a hazard only if that hazard would snag the carpet that it's asked about. That it's
  asked about the carpet as woven, and the hazards up to the first loss, is only tested.

**Mending**

- A slide moves every thread, or every row, one place in its direction, and the one at the end goes
  round. None is added, dropped or altered, and the opposite slide gives back the same pattern.
- Any other mend changes, adds or removes one thread or row at most. That it makes the change that you
  asked for is only tested.
- A flight's marks apply only to the pattern that flew, and to those of the same size that were mended
  from it.
- A slide moves the marks along with their threads, and other mends leave them in place, even where a
  thread is changed or replaced. On the very pattern that flew, they're where the flight left them.
- A "−N" mark leads to a copy of the thread that it's on. That's the one in the repeat where its first
  copy went, or the last if that repeat has none.
- An account is given the flight of the same thread in the same repeat, and none exactly when no such
  copy flew. No two threads are given the same one. Threads are traced as the marks are, so one that's
  changed or replaced counts as the same thread.

**What's kept**

Patterns are saved as text, and these rules are proved of that text. That it reads back as the same
pattern, is listed in the pattern book and outlasts a reload is only tested.

- Loading a pattern loses none. Each that was on a loom or set aside is still on it, set aside or a
  weave in the book. Saving a mend changes that loom alone.
- Whichever tab's save stood, each stored link that it lacks ends up on its loom or in that course's
  book. That loses no pattern, and a link that the save has already received isn't loaded again.
  That each link is stored, and what its tab says, are only tested.
- A carpet becomes a course's best exactly when it won more awards than the best so far, and no other
  course's best changes. No count of awards goes down. A carpet that has been a best is still the best,
  set aside or a weave in the book.

**The program as a whole**

- Reading a pattern from a link, mending one and working out its flight never panic. That the rest of
  the page doesn't is only tested. There, the limits on a repeat's size, and on frame and thread
  numbers, are checked at run time wherever the compiler can't prove them.
- Nowhere on the page does a flight start without the spool's check, or a course open except through
  the function that drops the last flight.

## What's only tested

- Whole flights agree with a second, plain version of the rules, on generated patterns: the lost
  threads, open crossings, lift and tilt at each stop, and the fall and the awards.
- All 60 threads' accounts agree with that version too, line by line.
- That turning over, inspecting and following change no pattern, Undo, flight or award. When each is
  offered, hides and ends, what's outlined, and which thread a click on the carpet gives.
- The courses themselves: that their spools and stops are as listed above, that all three awards can
  be won on each, and that no first carpet comes home.
- That the page remembers what each pattern was mended from, through Undo, Redo, loads and another
  tab's changes, and shows the marks and notes by that.
- That each slide button slides its own way, by pointer, touch and keys, and is saved as one step for
  Undo. A flight is worked out from the pattern and the route alone, and a test flies the same pattern
  both slid and set by hand.
- That what's pressed on the loom stays where it is, on six screens, at every size of repeat, and
  before, during and after a flight.
- That the page asks for the right thread's account after a slide, against labels tied to the threads.
- That links which are opened at once are all kept, in simulated races and in tabs that really race.
- That the loom, its key and the awards show in light and dark high contrast. That's with Chromium's
  emulation of it, and no real system's theme has been tried.
- Undo and Redo, against a plain model of two tabs on two courses.
- The bests, the awards and the order of what's set aside, against another such model.
- That a carpet which has been seen to land has its awards. Each page test checks it after every event.
- Which setting each square of the draft changes, the notation for links, saving and the replay.
- What the page shows. Tests read back the gauges, the log, the marks on the loom and some pixels of
  both canvases. The rest of the artwork was checked by eye. The sound runs in a test, but nobody has
  listened to it.

## The code

| In site/src | |
|-|-|
| rules/ | The pattern, its lineage, the saved looms and bests, the cloth, the flight and its accounts, with no vars or views |
| timeline, story, verdict | A flight as movement and as words |
| workshop, brush, history, saving, trial, marks, inspector, trophies, sharing, sound | The page's state |
| paint/ | The two canvases |
| views/ | The markup and its styles |

The scripts in test/ drive the built site in Chromium, since a page test can't force colors or have
tabs race. `stet test --scripts` runs them, with Python 3.10 or later.

The page uses Stet's look, icons, tabs, menus, dialog, toasts, shortcuts and undo. The loom's grid is
its own: extra/data_table is for rows of records and widgets/list_keys moves along one axis, where a
weaver's draft is several blocks of buttons that have to line up both ways. The thread to follow is
picked in the browser's own select, since widgets/combobox would bring up a phone's keyboard over the
carpet. An account is a few sentences, so it's no table. The carpet isn't in extra/zoomable, since all
of it fits a phone and a drag there should scroll the page.
