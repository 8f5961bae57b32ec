# Stray Parcel Tally

This is a phone daybook for the lead at a small depot, who checks each route's cage of parcels
before the vans leave. A parcel that's in the wrong cage is a *stray*. The page records where each
stray belongs, and shows which cages keep getting confused, so you know whether to move a cage or
rewrite its sign.

It's written in Stet, whose pages are experimental. It has no server, and keeps the book in your
browser. It has only been tried in Chromium, and not on a real phone.

## Starting it

Run this in the project's folder, and open http://127.0.0.1:8080. It needs Node 22.15 or later.

    stet run --watch

A new book has ten cages. To look round a busier one, press **Try a sample**, which leaves your own
book alone.

## Checking a morning's cages

On a phone the page has four tabs: Count, Carry, Closing and Floor. On a wide screen, Count is always
on the left. Try this on a new book, which begins at the cage K14.

1. Three parcels belong in K14, so press **Belongs** three times.
2. Two more are for K41, so tap **K41** twice on the *plan*, which is the picture of the floor. They
   join the carry pile, and each adds a thread to the arc between the two cages. A thread is dotted
   while you carry its stray.
3. Open **Closing**. It has 5 parcels, 2 strays and 2 on the pile, and says "Rewrite a sign. K14 and
   K41 were confused most, 2 times." Beside "Neighboring cages" it says "None."
4. Press **Rewrite K14 as KILN**. It's stamped Planned, and waits under Floor as a *job*, which is
   something for you to do in the depot.
5. Open **Floor**, and press **Jobs done**. On Closing it's now stamped Done, with "It applies from
   the next page."

To finish a cage, press **Cage checked** on Count. The big button then drops off that cage's strays,
closes it, and takes you to the next. You can also drop strays off in any order on **Carry**, which
has a tag for each. If one turns out to belong somewhere else, press its **Send on**, and tap the
right cage. Once the pile is empty, **Turn the page** on Closing ends the day.

To set out your own depot, go to Floor. Tap a cage to rewrite its sign, rename its place, move it or
take it away. Tap an empty bay to add a cage, or begin afresh with **Clear the floor**.

## What is proved, and what is only tested

The rules below that are called *proved* hold of the book, whatever is in it, and of what's worked
out from it. They don't cover the browser or the screens. All that the screens draw, and what their
buttons ask of the book, is only tested. One such test plays random rounds on the page and on a plain
model, which have to agree.

The book is proved never to stop with an error while it makes an entry, undoes one, turns the page or
adds one up. The other proofs hold provided that no such error happens. No proof stops a fault in the
screens from replacing the whole book. The book also knows only what you enter, so a parcel that's
entered twice counts as two (see Limits).

    stet prove               # proves the claims
    stet test --scripts      # runs the tests, some of them in Chromium
    slow/plant-mistakes.mjs  # plants mistakes in a copy, to see that those two catch them

## The rules

### Parcels and strays

These are proved:

- **Each parcel counts once.** The cages' figures and the pile's add up to the number of parcels.
  Only Belongs and a new stray add one, and only Start again takes any away. A drop-off, a corrected
  miscount or sending on just moves one.
- **Every parcel is in, or bound for, a cage on its own day's floor.** An entry that names any other
  cage is refused.
- **Delivering a stray never erases the mistake.** No entry changes where a stray was found, and
  only sending it on changes where it belongs. Every stray has one tag.
- **Sending a stray on** puts it on the pile for its new cage, and touches no other parcel. Any of
  today's strays can go to any of today's cages, except the one that it's already for and the one
  that it was found in.
- **Undo reverses one whole entry.** An entry and then Undo leave the book exactly as it was. An entry
  that's refused changes nothing.

These are only tested:

- At a cage that's already checked, a tap on the plan asks whether you're moving on, have found a
  new stray, had counted that stray as belonging, or had brought it there, which sends it on. A wrong
  guess would count it twice.
- Carry has its tags in walking order, and lists below them the strays that you've dropped off.
- Undo reaches back to the start of the day. It doesn't cover turning the page, changing cage,
  planning a job, Jobs done or Forget these jobs.

### Checking and closing a cage

A cage is open, checked or closed. These are proved:

- **A cage closes only when it's checked and nothing on the pile belongs in it,** and then it always
  can. Nothing on the pile is ever for a closed cage.
- **A later stray puts a closed cage back to checked.** It does that to the cage that it belongs in
  and the one that it was found in, and no others. Sending a stray on does it to the new cage and any
  that the parcel is taken out of, and no others.
- **Only Count more and Start again make a cage open again,** and only their own. Checking, closing
  and Count more move no parcel and touch no other cage. Belongs and a drop-off never change a cage's
  state.
- **The big button's next step is one that can be taken.** It drops off only this cage's strays, and
  leads to the closing page just when all of that day's cages are closed. The order of the round is
  only tested.
- **Start again wipes what Belongs counted in one cage, and leaves that cage open.** The day's parcels
  fall by as many as its figure does. It changes no other cage's figure or state, no stray and nothing
  on the pile. So the strays that were dropped off there stay counted, since each is the record of a
  mistake. Any of today's cages can be started again unless it holds nothing, even if there's nothing
  to wipe.

What Start again does on the screen is only tested. It's on Count, beside the strokes, and asks first
about the cage in hand. A yes is one entry, "K14 started again", and you stay at that cage. Its dropped
strays stay as red strokes, and you're told to skip them.

### The closing page

Two cages are *neighbors* if their bays are side by side, and not if they face each other across the
aisle or have an empty bay between them. Two codes *look alike* if they have the same length, and
differ only by two swapped characters (K14, K41), by characters of similar shape (B80, B30), or by one
character in three or four. A pair that's both, or neither, gets a heading that says so.

These are proved:

- **Every stray is in exactly one mix-up,** each mix-up has the right count, and the worst is first.
  Its cause follows those definitions. An earlier page has a count for the pair unless one of the two
  routes wasn't on that day's floor.
- **In a tie, the pair with the earliest stray is first.** A new stray or a corrected miscount is
  listed after all those found before it, and no other entry changes the order, not even sending on.
- **A suggestion takes away a cause.** A swap leaves the pair no longer side by side, though it may
  put another confused pair together. A new code is for one of the pair, and looks like no other sign
  on the planned floor. One or the other can always be found for neighbors, if there's a third cage.

These are only tested:

- The headline follows the first mix-up, and says if there's a tie. Each mix-up stands beside its
  count on earlier pages, or a dash where there's none. The totals by cause, and which characters have
  similar shapes, are only tested too.
- Neighbors or look-alikes that were confused more than once that day get a suggestion, which one tap
  plans. It's then stamped Planned, and later Done. A pair has neither suggestion nor stamp if one of
  its routes is off the planned floor.
- A suggested code is the first four, three or two of the place's letters A to Z and digits: the
  longest that looks like no other sign. If the older route gives no code, the other's is suggested.
  If neither does and they're neighbors too, a swap is.
- A suggested swap is the one that leaves the least trouble side by side. It's never to an empty bay,
  which may be a doorway. If no swap or code will do, Closing says so and points to Floor.
- The cage-by-cage table and a pair's name put the older route first.

### Days

These are proved:

- **A day begins with its first entry, on the floor last marked done.** It keeps that floor and its
  date for as long as it has an entry. So jobs that are marked done during a day apply from the next,
  or at once if you undo all of its entries. Until then, a cage that's been taken away still takes
  entries, and a new one takes none.
- **Turning the page files the whole day:** its date, its floor, its strays, and each cage's figure
  and state. It's refused only if the day has no entry, a parcel is on the pile, or the closing page
  has changed since you were asked.
- **The last 30 filed pages stay as they were,** in order. No entry, Undo or change to the floor
  touches them. Once there are 30, each turn drops the oldest.
- **The cage in hand is always on today's floor.** After a turn, or if your cage has gone, you're put
  at the first cage of the walk. If you're waiting there to begin a day, and Jobs done makes another
  cage first, you're put at that one.

These are only tested:

- You may turn the page with cages still open, since a route may not run, and you're told how many.
  A stray whose van has gone is dropped in its cage, for the next van.
- A day's closed figure, its stamp and that count of open cages go by its own floor.
- A day has the local date. A page that's still open after midnight says so, and takes entries until
  you turn it.

### The floor and its jobs

Each of the two rows has seven bays, and a bay holds one cage or is empty. A new book and the sample
use bays 1 to 5. The walk goes up the back wall and down the van doors, and begins at the first cage
that it meets. A code has 2 to 4 letters or digits, and a place has 1 to 20 characters.

These are proved:

- **No two cages on a floor share a bay, a code or a place,** ignoring the case of A to Z. A change
  with a well-formed code and place is refused just when it would break that, or names a cage that
  isn't on the planned floor. It then changes nothing.
- **Jobs wait.** A planned change alters only the cages that it names, and no entry, Undo or turn
  alters the planned floor. Forget these jobs puts that back to the floor last marked done. The list
  of jobs is empty just when those two are the same.
- **Only Jobs done changes the floor last marked done.** It takes the whole planned floor, and is
  refused just when that has fewer than two cages.
- **A new route never inherits another's strays.** An added cage is always a new route, which is on
  none of the book's earlier floors, and which none of its pages' strays names. A cage that's moved,
  renamed or given another code stays the same route.

These are only tested:

- The list has a job for every change, which names its cage's place and code. Cages to take away come
  first, then signs and moves, then new names, and then new cages. A renamed cage's jobs go by its old
  place, and a job can name a bay that a later job empties.
- Before a day's first entry, Count says if jobs are waiting, and leads to them.
- A place is trimmed at its ends, and measured in Unicode code points, so some emoji count as several.
  A change that's refused says why.
- A plan leaves out the empty columns at either end, except on Floor, and numbers only its eight worst
  arcs. Floor's arcs are the last five pages' strays, less those of routes that aren't on it.

### Questions

**Turning the page, forgetting the jobs and clearing the floor always wait for a yes.** That's
proved, though Stet's proofs about a page's buttons are experimental.

These are only tested:

- Forgetting and clearing say what would be lost. Backing out of any question changes nothing.
- A yes is for the page or the jobs that you were asked about. If another tab has changed them, it's
  refused, and you're told so and can ask again.
- A question goes if another tab takes away its cage or its stray. Start again's also goes if that tab
  empties the cage or walks to a different one, and the one about forgetting goes if no job is left.

### Tapping without looking

All of these are only tested. Warnings and questions are measured on fourteen screens, from 320 by 520
and 568 by 300 up to 2560 by 1440, and Carry's tags on five.

- **Warnings lie over the page's title,** so none moves or covers the big button, the plan or Undo.
  On a phone, two at once cover the date as well, and three reach the top of the cage's sign.
- **Count's own notes keep their height.** One that's too long for its line is shortened.
- **A drop-off moves no tag.** A dropped tag keeps its place, stamped, until you leave Carry, even if
  the big button or another tab dropped it off.
- **No question can wipe a count or add a stray from where the big button was.** "Yes, start again"
  lies to its left. A checked cage's question stands above it, and a tap on the big button's place
  closes that question. On a wide screen, Send on keeps to the right-hand page.
- **A double tap doesn't say yes** to forgetting the jobs, clearing the floor or turning the page.
  Those answers come up over the tabs, away from the buttons that ask.
- **Every code fits its cage, and no badge, tick or lock covers it.** Fourteen cages fit a small screen.
  A plan, Count's heading and its list of cages may shorten a long place, but tags and jobs give it
  whole. All that depends on the font, and no phone's own has been tried.

### Saving

**A day's entries always give the same count when they're gone through again,** as they are on a
reload. That's proved.

A saved book is checked at run time, as it loads. If its floors or today's entries break a rule, or a
filed page has a figure that's missing, negative or too large to add up, it's set aside and the page
says so. Any other wrong figure on a filed page isn't noticed.

These are only tested:

- The browser saves the book as JSON and gives it back, so Undo works after a reload, and two tabs can
  take turns. The sample saves nothing.
- Books that earlier releases saved still load, and the tests have four of them. One from before jobs
  could wait has its planned floor taken as done.
- If the book can't be saved, the count goes on and the page says so. It tries again every two
  seconds, and meanwhile has the browser ask before you leave. A phone may still close it unasked.
- After a first visit, the page opens with no network. test/opens-offline.mjs tries the built site in
  a restarted Chromium, with its server stopped.

## Limits

- **A stray can't be sent on to the cage that it's already for, or the one that it was found in.** If
  it did belong where you found it, only Undo takes it back, along with every entry since.
- **The page counts entries, and can't see parcels.** It asks nothing more about these, each of which
  counts one parcel as two:
  - You drop a stray in an unchecked cage, and then press Belongs for it. You're warned on the tag and
    at the cage.
  - You press Belongs, see that it's a stray, and tap its cage without an Undo first. Only a checked
    cage asks whether you'd counted it.
  - You start a cage again, and tap the plan for a stray that's already on the pile.
- **At an open cage, a tap on the plan is always a new stray.** For one that you dropped there, use
  Send on.
- **A slip on Change cage or Cage checked can send the next taps to another cage.** They're counted
  there, until you undo them.
- **A checked cage's question lies over the plan,** so a slow second tap there can answer it.
- **With routes numbered R01 to R07, every pair looks alike,** so Closing never says "Move a cage".
- **The headline goes by one page,** so a pair that's confused once a day is "No pattern on this page".
- **"Kiln Lane" typed with two spaces is a different place,** and a place can be invisible.
- **Count doesn't fit every screen.** At 740 by 360, the second row and Undo need scrolling. With text
  at 200% on a small phone, the sign is blank and Belongs runs off the side.
- **The sample's jobs go with the sample,** unasked, like everything else that's done in it.
- **One person counts at a time.** Of two entries made within a few milliseconds in two windows, one
  can be lost.
- **A tab that failed to save stays unsaved once another has saved.**
- **A release from before you could set out the floor can't read this book,** and sets it aside. So
  does one from before Start again, if today's page has that entry. Close or reload any tab that still
  has the older page. A book that an older release set aside doesn't come back after an entry there.
- **A damaged book is set aside whole,** where only the browser's developer tools can reach it.

## The code

The page is all in site/src, and `stet release` writes the site to site/dist. Start with rules.stet.

| Files | What they hold |
|-|-|
| rules | The brief's rules for counting and closing, each with its proofs |
| tally, journal, book | The count, its entries and Undo, and what's saved |
| floor, codes, places, round | The cages and their jobs, their signs and places, and the walk round them |
| first_floor, sample | The ten cages that a book begins with, and the sample book |
| floor_v1 | How older books saved a floor |
| mix_ups, summary, remedy, arcs | What the closing page and a plan show |
| wording | The sentences for entries and jobs |
| desk | The page's state, and its storage |
| app, ui/ | The views |

A file's tests and styles are beside it, under the same name. ui/layout.tests and ui/walk.tests each
span several views, ui/counter.tests has the plain model of counting, and helpers.tests has the steps
that the tests share.

It uses Stet's look, tabs, dialogs, toasts, icons and data table. It leaves out these parts:

- extra/undo keeps copies in memory, and this Undo has to outlast a reload and name its entry.
- A toast for each entry would be in the way of the count, so the last entry has a line of its own.
- A warning isn't a toast, since it has to stay for as long as it's true, and cover no count.
- Start again asks in a sheet, and not by dialog.confirm, so that its question follows the book and
  "Keep the count" lies where Belongs was.
- extra/sortable shifts every item between two places, where a swap moves only two heavy cages.
- Shortcuts need a keyboard, and this is for one thumb.
