# Stray Parcel Tally

A phone daybook for checking sorted parcel cages. It records where each stray belongs, and shows
which cages keep getting confused, so you know whether to move a cage or rewrite its sign.

It's written in Stet, whose pages are experimental. It has no server, and keeps the book in your
browser. It has only been tried in Chromium, and not on a real phone.

    stet run --watch         # serves it at http://127.0.0.1:8080 (needs Node 22.15 or later)
    stet test --scripts      # runs the tests, some of them in Chromium
    stet prove               # proves the claims
    slow/plant-mistakes.mjs  # plants mistakes in a copy, to see that those two catch them
    stet release             # writes the site to site/dist

## Using it

To look round first, press **Try a sample**. It leaves your own book alone.

- **Count.** Press **Belongs** for each parcel that belongs. For a stray, tap its proper cage on the
  plan. Each stray adds a thread to the arc between its two cages, which is dotted while you carry
  it. After **Cage checked**, the big button drops off that cage's strays, closes it, and takes you
  to the next. Before a day's first entry, Count says if jobs are waiting, and leads to them.
- **Carry.** The pile is a tag for each stray, in walking order. Drop them off in any order.
  Those that you've dropped off are listed below. If any stray turns out to belong somewhere else,
  press its **Send on**, and tap the right cage.
- **Closing.** Mix-ups are sorted by cause, each beside its count on earlier days. Where neighbors
  or look-alikes were confused more than once that day, one tap plans a swap or a new sign.
  **Turn the page** ends the day.
- **Floor.** Tap a cage to rewrite its sign, rename its place, move it or take it away. Tap an empty
  bay to add one, or begin afresh with **Clear the floor**. Each planned change, yours or a suggestion,
  waits here as a job, which names its cage's place and code. **Jobs done** and **Forget these jobs**
  each cover the whole list. Clearing and forgetting ask first, and say what would be lost.

## Tapping without looking

- **Warnings lie over the page's title,** so none moves or covers the big button, the plan or Undo.
  On a phone, two at once cover the date as well, and three reach the top of the cage's sign.
- **Count's own notes keep their height.** One that's too long for its line is shortened.
- **A drop-off moves no tag.** A dropped tag keeps its place, stamped, until you leave Carry, even if
  the big button or another tab dropped it off.
- **No question can wipe a count or add a stray from where the big button was.** "Yes, start again"
  lies to its left. A checked cage's question stands above it, and a tap on the big button's place
  closes that question. On a wide screen, Send on keeps to the right-hand page.
- **A double tap doesn't say yes** to forgetting the jobs, clearing the floor or turning the page.
  Those answers come up over the tabs, away from the buttons that ask.

## Starting a cage again

- **Start again** is on Count, beside the strokes, and asks first. Backing out changes nothing.
- **It wipes what Belongs counted in the cage in hand.** Those strokes go, and the cage's figure and
  the day's parcels fall by as many. The cage is then open, whatever it was, and you're still at it.
- **A stray that you dropped off there stays counted,** as a red stroke, so the figure goes back to the
  number of those, which is usually 0. You're told to skip them. Wiping one would erase a mistake, or
  leave a stray that Send on would count twice.
- **It's one entry,** "K14 started again", which one Undo takes back. It leaves the pile, the other
  cages and the filed pages alone. A cage that holds nothing can't be started again.

## Setting out the floor

- **Bays.** Each of the two rows has seven, and a bay holds one cage or is empty. A new book and the
  sample have ten cages, in bays 1 to 5. An empty bay parts neighbors. The walk goes up the back wall
  and down the van doors, skips empty bays, and begins at the first cage that it meets.
- **Changes.** You can add a cage in an empty bay, move one to an empty bay, rename its place, take it
  away, or clear the floor. Each change waits as a job. Jobs done is refused while the plan has fewer
  than two cages.
- **Codes and places.** A code has 2 to 4 letters or digits. A place has 1 to 20 characters once its
  ends are trimmed. No two cages on a floor share a bay, a code or a place, ignoring the case of A to
  Z. A refusal says why, and changes nothing.
- **A day that has begun keeps its cages,** and its closed figure, stamp and warning go by them. One
  that's been taken away still takes that day's entries, and a new one takes none. If the cage in hand
  isn't on the floor that comes into force, you're put at the first of the walk.
- **History.** A cage that's moved, renamed or given another code is the same route. An added cage is
  always a new one. A mix-up's count on an earlier page is a dash if either route wasn't there, and
  Floor's arcs leave out the strays of routes that aren't on the plan.
- **Suggestions.** A pair has no suggestion or stamp if either route is off the plan. A suggested code
  is the first four, three or two of the place's letters A to Z and digits: the longest that looks
  like no other sign. An empty bay is never suggested, since it may be a doorway. If no swap or code
  will do, Closing says so and points to Floor.
- **The plan** leaves out the empty columns at either end, except on Floor. It may shorten a long
  place, as may Count's heading and its list of cages. Tags and jobs give it whole. No badge, tick or
  lock covers any part of a code.

## The rules

These are proved of the book, whatever is in it. The book knows only what you enter, so a parcel
that's entered twice counts as two (see Limits). A closed cage that *reopens* goes back to checked.

- **Each parcel counts once.** The cages' figures and the pile's add up to the number of parcels.
  Only Belongs and a new stray add one, and only Start again takes any away. A drop-off, a corrected
  miscount or sending on just moves one.
- **Every parcel is in, or bound for, a cage on its own day's floor.** An entry that names any other
  cage is refused.
- **Delivering a stray never erases the mistake.** No entry changes where a stray was found, and
  only sending it on changes where it belongs.
- **Sending a stray on** puts it on the pile for its new cage, and touches no other parcel. There are
  as many parcels and strays as before. It reopens the new cage and any that the parcel is taken out
  of, and no others. Any of today's strays can go to any of today's cages, except the one that it's
  already for and the one that it was found in.
- **Starting a cage again** leaves it open, holding just the strays that were dropped off there, and
  the day's parcels fall by as many as its figure does. It changes no other cage's figure or state,
  no stray and nothing on the pile. Any of today's cages can be started again unless it holds nothing.
- **A cage closes only when it's checked and nothing on the pile belongs in it,** and then it always
  can. Nothing on the pile is ever for a closed cage.
- **A later stray reopens** the cage that it belongs in and the one that it was found in, and no
  others.
- **Only Count more and Start again uncheck a cage,** and only their own. Checking, closing and Count
  more move no parcel and touch no other cage. Belongs and a drop-off never check, uncheck, close or
  reopen one.
- **Undo reverses one whole entry.** An entry and then Undo leave the book exactly as it was. An entry
  that's refused changes nothing.
- **The big button's next step is one that can be taken.** It drops off only this cage's strays, and
  leads to the closing page just when all of that day's cages are closed. Every stray has one tag.
- **Every stray is in exactly one mix-up,** each mix-up has the right count, and the worst is first.
  Its cause follows the definitions of neighbors and look-alikes below. An earlier page has a count
  for the pair unless one of the two cages wasn't on that day's floor.
- **In a tie, the pair with the earliest stray is first.** A new stray or a corrected miscount is
  listed after all those found before it, and no other entry changes the order, not even sending on.
- **Turning the page files the whole day:** its date, its floor, its strays, and each cage's figure
  and state. It's refused only if the day has no entry, a parcel is on the pile, or the closing page
  has changed since you were asked. That it always asks first is proved too, though Stet's proofs
  about a page's buttons are experimental.
- **The last 30 filed pages stay as they were,** in order. No entry, Undo or change to the floor
  touches them. Once there are 30, each turn drops the oldest.
- **A day begins on the floor last marked done,** and keeps that and its date for as long as it has an
  entry. No change to the floor alters a day that has begun. Only Jobs done changes the floor last
  marked done. It takes the whole plan, and is refused just when that has fewer than two cages.
- **The cage in hand is always on today's floor.** After a turn, or if your cage has gone, you're put
  at the first cage of the walk. If you're waiting there to begin a day, and Jobs done makes another
  cage first, you're put at that one.
- **Jobs wait.** A planned change alters only the cages that it names, and no entry, Undo or turn
  alters the plan. Forgetting the jobs puts it back to the floor last marked done. The list of jobs is
  empty just when those two are the same. That it lists every change is only tested.
- **Forgetting the jobs and clearing the floor always wait for a yes.** As with turning the page, that
  rests on Stet's experimental proofs about buttons. What the questions say is only tested.
- **A new route never inherits another's strays.** It's on none of the book's earlier floors, and none
  of its pages' strays names it. A cage that's moved, renamed or given another code stays the same route.
- **A day's entries always give the same count when they're gone through again,** as they are on a
  reload. That the browser saves them and gives them back is only tested.
- **No two cages on a floor share a bay, a code or a place.** A change with a well-formed code and place
  is refused just when it would break that, or names a cage that isn't on the plan. It then changes
  nothing.
- **A suggestion takes away a cause.** A swap leaves the pair no longer side by side, though it may
  put another confused pair together. A new code is for one of the pair, and looks like no other sign
  on the plan. One or the other can always be found for neighbors, if the plan has a third cage.

### Where the proofs stop

They cover the book and what's worked out from it, and not the browser or the screens. The book is
proved never to stop with an error while it makes an entry, undoes one, turns the page or adds one
up. The other rules hold provided that no such error happens. No proof stops a fault in the screens
from replacing the whole book.

These are only tested:

- All that the screens draw, and what their buttons ask of the book, including which page or jobs a
  yes was for, and that Start again asks first and names the cage in hand. Random rounds are played on
  the page and on a plain model, which have to agree.
- All of "Tapping without looking". Warnings and questions are measured on fourteen screens, from 320
  by 520 and 568 by 300 up to 2560 by 1440, and Carry's tags on five.
- That every code and place fits its cage, and fourteen cages a small screen, and that no badge, tick
  or lock covers a code. That depends on the font, and no phone's own has been tried.
- Which characters have similar shapes; the order of the round and of the tags; the list of
  dropped strays; the totals by cause and on earlier pages; which strays Floor's arcs show; how a
  typed place is trimmed; which code is suggested, and that one is found if any will do; how good a
  swap is; when a suggestion shows, or counts as planned or done; what each job says.
- Writing the book as JSON and reading it back, which Undo after a reload relies on, including four
  that earlier releases saved; full storage; the local date; and that the sample saves nothing.
- Two tabs that take turns.
- Opening with no network, after a first visit. test/opens-offline.mjs tries the built site in a
  restarted Chromium, with its server stopped.

A saved book is checked at run time, as it loads. If its floors or today's entries break a rule, or a
filed page has a figure that's missing, negative or too large to add up, it's set aside and the page
says so. Any other wrong figure on a filed page isn't noticed.

## Where the brief was silent

- **Neighbors** stand in bays side by side. Cages that face each other across the aisle aren't.
- **Look-alike codes** have the same length, and differ only by two swapped characters (K14, K41),
  by characters of similar shape (B80, B30), or by one character in three or four.
- A pair can be **both**, or **neither**. Those get their own headings, and not a guess.
- When the worst pairs tie, the headline follows the one with the earliest stray, and says there's a
  tie. A stray is found when it's first entered as one, even if it was counted earlier or is sent on
  later. A page that an earlier release filed keeps its order.
- At a cage that's already checked, a tap on the plan asks whether you're moving on, have found a
  new stray, had counted that stray as belonging, or had brought it there, which sends it on. A wrong
  guess would count it twice.
- A day begins with its first entry, and keeps the floor that it began on. Jobs that are marked done
  during a day apply from the next, so they never alter why a past stray happened. Undoing all of a
  day's entries leaves no day, so those jobs then apply at once.
- Jobs are listed in this order: cages to take away, signs and moves, new names, and then new cages.
  A job can name a bay that a later job empties. A renamed cage's jobs go by its old place.
- If the older route of a pair gives no code, the other's is suggested. If neither does and they're
  neighbors too, a swap is.
- The cage-by-cage table and a pair's name put the older route first.
- A place's characters are counted as Unicode code points, so some emoji count as several.
- A book that was saved before jobs could wait has its planned floor taken as done.
- You may turn the page with cages still open, since a route may not run, and you're told how many.
  You can't with a pile. A stray whose van has gone is dropped in its cage, for the next van.
- Undo reaches back to the start of the day. It doesn't cover turning the page, changing cage,
  planning a job, Jobs done or Forget these jobs.
- If another tab changes the page while you're being asked about turning it, it isn't turned. You're
  told so, and can ask again. The same goes for the jobs, while you're asked about forgetting them or
  clearing the floor. If it leaves no job waiting, the question about forgetting them just goes.
- A cage that holds only dropped-off strays can be started again. That opens it, and wipes nothing.
- The question about starting again goes if another tab empties the cage or walks to a different one.
- A page that's still open after midnight says so, and takes entries until you turn it.
- If the book can't be saved, the count goes on and the page says so. It tries again every two
  seconds, and meanwhile has the browser ask before you leave. A phone may still close it unasked.
- The book keeps its last 30 closing pages, and only the eight worst arcs on a plan are numbered.

## Limits

- **A stray can't be sent on to the cage that it's already for, or the one that it was found in.** If
  it did belong where you found it, only Undo takes it back, along with every entry since.
- **The page counts entries, and can't see parcels.** It asks nothing more about these, each of which
  counts one parcel as two:
  - You drop a stray in an unchecked cage, and then press Belongs for it. You're warned on the tag and
    at the cage.
  - You press Belongs, see that it's a stray, and tap its cage without an Undo first. Only a checked
    cage asks whether you'd counted it.
  - You start a cage again, and tap the plan for a stray that's already on the pile.
- **At an open cage, a tap on the plan is always a new stray.** For one that you dropped there, use
  Send on.
- **A slip on Change cage or Cage checked can send the next taps to another cage.** They're counted
  there, until you undo them.
- **A checked cage's question lies over the plan,** so a slow second tap there can answer it.
- **With routes numbered R01 to R07, every pair looks alike,** so Closing never says "Move a cage".
- **The headline goes by one page,** so a pair that's confused once a day is "No pattern on this page".
- **"Kiln Lane" typed with two spaces is a different place,** and a place can be invisible.
- **Count doesn't fit every screen.** At 740 by 360, the second row and Undo need scrolling. With text
  at 200% on a small phone, the sign is blank and Belongs runs off the side.
- **The sample's jobs go with the sample,** unasked, like everything else that's done in it.
- **One person counts at a time.** Of two entries made within a few milliseconds in two windows, one
  can be lost.
- **A tab that failed to save stays unsaved once another has saved.**
- **A release from before you could set out the floor can't read this book,** and sets it aside. So
  does one from before Start again, if today's page has that entry. Close or reload any tab that still
  has the older page. A book that an older release set aside doesn't come back after an entry there.
- **A damaged book is set aside whole,** where only the browser's developer tools can reach it.

## The code

The page is all in site/src, with tests and styles beside what they're for.

| Files | What they hold |
|-|-|
| rules.stet | The brief's rules for counting and closing, as claims. Start here |
| tally, journal, book | The count, its entries and Undo, and what's saved |
| floor, codes, places, round | The cages, their signs and places, and the walk round them |
| first_floor | The ten cages that a book begins with, and how older books saved them |
| mix_ups, summary, remedy, arcs | What the closing page and the plan show |
| desk | The page's state |
| app, ui/ | The views |

It uses Stet's look, tabs, dialogs, toasts, icons and data table. It leaves out these parts:

- extra/undo keeps copies in memory, and this Undo has to outlast a reload and name its entry.
- A toast for each entry would be in the way of the count, so the last entry has a line of its own.
- A warning isn't a toast, since it has to stay for as long as it's true, and cover no count.
- Start again asks in a sheet, and not by dialog.confirm, so that its question follows the book and
  "Keep the count" lies where Belongs was.
- extra/sortable shifts every item between two places, where a swap moves only two heavy cages.
- Shortcuts need a keyboard, and this is for one thumb.
