# Test Flight for a Carpet

Set up a loom's repeating pattern, weave a flying carpet from it, and find out in the air which
threads were never properly caught. Magic yarn lifts wherever it shows on top, so you want it in long
stretches, and long stretches are just what crows, thorns and gusts get hold of.

It's a web page written in Stet, whose pages are experimental. It has only been tried in Chromium.

    stet run --watch    # serves it at http://127.0.0.1:8080, with Node 22.15 or later
    stet test           # the page's tests need Chromium
    stet prove
    stet release        # writes the site to site/dist

## How to play

1. Press **Weave and fly**. The first carpet on each of the five courses has a flaw.
2. Look at the loom. It marks the threads that pulled free and the crossings that were pulled open,
   and the log says where each went. You can rewind the flight, or replay any stop from the log.
3. Mend the pattern. Tie threads to frames, choose the frames that rise for each row, change the
   yarns and the size of the repeat, or start from the pattern book. Then fly again.

Each course has three awards: come home, lose no thread, and bring back the star. The browser keeps
your pattern and your best carpet for each course, and **Share** copies a link to the one on the loom.

## The rules

The carpet is 24 threads wide and 36 rows long. Nobody steers, and nothing is random.

- **Crossings.** A lengthwise thread is over a row exactly when that row raises its frame.
- **Lift and tilt.** Each crossing where magic yarn shows on top gives 1 lift, and tips the carpet by
  its distance from the middle. Where the top thread has gone, the one below shows, so losing wool
  can add lift. A carpet comes down below 150 lift or past 20°, or at a wall or gate that it fails.
- **Snags.** Crows take long stretches on top, thorns those underneath, and gusts those on the
  outermost thread. A snag pulls open the crossing at each end, which then grips neither thread.
- **Unraveling.** A thread is caught each time that it changes between over and under, among the
  crossings that still grip. With fewer than 4 catches it pulls free. The threads that it crossed
  each lose a crossing and may follow, and at an edge the next thread in is left open to the wind.
- **The spool.** The brief sets no limit on magic yarn, but an all-magic plain weave would win every
  course. So each course has a spool, and a pattern that needs more can't be flown.

## What's proved

These hold for every pattern and every route. The claims are in site/src/rules.

- Every crossing is over or under as the loom's settings say, and no damage turns one over. Raising
  or lowering a frame for a row turns over that frame's crossings in that row, and no others.
- Lift is the count of crossings where magic shows, and tilt is their leverage. With no magic yarn
  left there is neither. Which way a tilt leans is only tested.
- A thread is lost only if it had fewer than 4 catches a step before, and it never comes back. Damage
  never adds a catch. Every thread with too few has gone before the carpet is judged at an obstacle.
- A crossing is opened only by a snag in the flight's log, and no obstacle snags a stretch that's
  shorter than its reach. The stretches found along a thread are whole, and none is missed. Which of
  them an obstacle touches, and which crossings pin them, are only tested.
- A carpet passes an obstacle exactly when its lift and tilt allow. One that comes home has passed
  them all, one that doesn't wins nothing, and every flight ends.
- A thread of the pattern is counted as having lost a copy exactly when one that was woven from it
  has gone. How many it lost is only tested.

## What's only tested

- Whole flights agree with a second, plain version of the rules, on generated patterns.
- All three awards can be won on every course, and no first carpet comes home.
- The spool, the star, the notation for links, saving, Undo and the replay.
- What the page shows. Tests read back the gauges, the log, the marks on the loom and some pixels of
  both canvases. The rest of the artwork was checked by eye. The sound runs in a test, but nobody has
  listened to it.

## The code

| In site/src | |
|-|-|
| rules/ | The pattern, the cloth and the flight, with no vars or views |
| timeline, story, verdict | A flight as movement and as words |
| workshop, trial, marks, trophies, sharing, sound | The page's state |
| paint/ | The two canvases |
| views/ | The markup and its styles |

The page uses Stet's look, icons, tabs, menus, dialog, toasts, shortcuts and undo. The loom's grid is
its own: extra/data_table is for rows of records and widgets/list_keys moves along one axis, where a
weaver's draft is several blocks of buttons that have to line up both ways.
