# Stray Parcel Tally

A phone daybook for checking sorted parcel cages. It records where each stray belongs, and shows
which cages keep getting confused, so you know whether to move a cage or rewrite its sign.

It's written in Stet, whose pages are experimental. It has no server, and keeps the book in your
browser. It has only been tried in Chromium, and not on a real phone.

    stet run --watch         # serves it at http://127.0.0.1:8080 (needs Node 22.15 or later)
    stet test --scripts      # runs the tests, some of them in Chromium
    stet prove               # proves the claims
    slow/plant-mistakes.mjs  # plants mistakes in a copy, to see that those two catch them
    stet release             # writes the site to site/dist

## Using it

To look round first, press **Try a sample**. It leaves your own book alone.

- **Count.** Press **Belongs** for each parcel that belongs. For a stray, tap its proper cage on the
  plan. Each stray adds a thread to the arc between its two cages, which is dotted while you carry
  it. After **Cage checked**, the big button drops off that cage's strays, closes it, and takes you
  to the next.
- **Carry.** The pile is a tag for each stray, in walking order. Drop them off in any order.
- **Closing.** Mix-ups are sorted by cause, each beside its count on earlier days. Where neighbors
  or look-alikes were confused more than once that day, one tap plans a swap or a new sign.
  **Turn the page** ends the day.
- **Floor.** Move cages and rewrite signs yourself, and see the jobs to do before the next sort.

## The rules

These are proved, for every state and every entry.

- **Each parcel counts once.** The cages' figures and the pile's add up to the number of parcels.
  Only Belongs and a new stray add one. A drop-off or a corrected miscount just moves one.
- **Delivering a stray never erases the mistake.** No entry changes where a stray was found or where
  it belonged.
- **A cage closes only when it's checked and nothing on the pile belongs in it,** and then it always
  can. No closed cage ever has a parcel on the pile.
- **A later stray reopens** the cage that it belongs in and the one that it was found in, and no
  others. They stay checked.
- **Only Count more unchecks a cage,** and only its own. Checking, closing and Count more move no
  parcel and touch no other cage. Belongs and a drop-off never check, uncheck, close or reopen one.
- **Undo reverses one whole entry.** An entry and then Undo leave the book exactly as it was. An entry
  that's refused changes nothing.
- **The big button's next step is one that can be taken.** It drops off only this cage's strays, and
  leads to the closing page just when every cage is closed. Every stray has one tag.
- **Every stray is in exactly one mix-up,** each mix-up has the right count, and the worst is first.
  Its cause follows the definitions of neighbors and look-alikes below.
- **Turning the page files the whole day:** its date, its floor, its strays, and each cage's figure
  and state. It's refused just when a parcel is on the pile, or the open page isn't the one that was
  agreed to. That it always asks first is proved too, by Stet's experimental model of a page.
- **Filed pages stay as they were.** No entry or Undo touches them, and a turn keeps the newest 29 in
  order, behind the new one. A day keeps the date and the floor that it began with.
- **A day's saved entries always replay** to the same count.
- **No two cages share a bay or a code.** A suggested swap parts the pair, and a suggested code is for
  one of the pair and looks like no other sign.

### Where the proofs stop

They cover the book and what's worked out from it, and not the browser or the screens. Making an
entry, undoing one and turning the page are proved never to panic. Other claims are about calls that
return, so they take it that adding up a page's parcels doesn't overflow.

These are only tested:

- All that the screens draw, and what their buttons ask of the book, including which page a turn was
  agreed for. Random rounds are played on the page and on a plain model, which have to agree.
- Which characters have similar shapes; the order of the round and of the tags; the totals by cause
  and on earlier pages; that there's a suggestion at all, and how good it is.
- Writing the book as JSON and reading it back, including one that the first release saved; full
  storage; the local date; and that the sample saves nothing.
- Two tabs at once. A browser has no lock on its storage, so if both save within a few milliseconds,
  one entry may be lost.
- Opening with no network, after a first visit. test/opens-offline.mjs tries the built site in a
  restarted Chromium, with its server stopped.

A saved book is checked at run time, as it loads. If its floors or today's entries break a rule, it's
set aside and the page says so. A filed page's figures are taken as they were saved.

The page can't see parcels, so it can't stop you pressing Belongs for a stray that you've already
dropped in that cage. It warns you on the tag, and again at the cage.

## Where the brief was silent

- **Neighbors** stand side by side in one row. Cages that face each other across the aisle aren't.
- **Look-alike codes** have the same length, and differ only by two swapped characters (K14, K41),
  by characters of similar shape (B80, B30), or by one character in three or four.
- A pair can be **both**, or **neither**. Those get their own headings, and not a guess.
- At a cage that's already checked, a tap on the plan asks whether you're moving on, have found a
  new stray, or had counted that stray as belonging. A wrong guess would count it twice.
- A day begins with its first entry, and keeps the floor that it began on. Changes to the floor apply
  from the next day, so they never alter why a past stray happened.
- You may turn the page with cages still open, since a route may not run, and you're told how many.
  Undo reaches back to the start of the day. It doesn't cover turning the page, changing the floor
  or changing cage.
- If another tab changes the page while you're being asked about turning it, it isn't turned. You see
  the new figures, and can ask again.
- The book keeps its last 30 closing pages, and only the eight worst arcs on a plan are numbered.

## The code

The page is all in site/src, with tests and styles beside what they're for.

| Files | What they hold |
|-|-|
| rules.stet | The brief's rules for counting and closing, as claims. Start here |
| tally, journal, book | The count, its entries and Undo, and what's saved |
| floor, codes, round | The cages, their signs, and the walk round them |
| mix_ups, summary, remedy, arcs | What the closing page and the plan show |
| desk | The page's state |
| app, ui/ | The views |

It uses Stet's look, tabs, dialogs, icons and data table. It leaves out these parts:

- extra/undo keeps copies in memory, and this Undo has to outlast a reload and name its entry.
- Toasts would cover the big button, so the last entry has a line of its own.
- extra/sortable shifts every item between two places, where a swap moves only two heavy cages.
- Shortcuts need a keyboard, and this is for one thumb.
