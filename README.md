# Stray Parcel Tally

A phone daybook for checking sorted parcel cages. It records where each stray belongs, and shows
which cages keep getting confused, so you know whether to move a cage or rewrite its sign.

It's written in Stet, whose pages are experimental. It has no server, and keeps the book in your
browser. It has only been tried in Chromium, and not on a real phone.

    stet run --watch    # serves it at http://127.0.0.1:8080 (needs Node 22.15 or later)
    stet test           # runs the tests, some of them in Chromium
    stet prove          # proves the claims
    stet release        # writes the site to site/dist

## Using it

To look round first, press **Try a sample**. It leaves your own book alone.

- **Count.** Press **Belongs** for each parcel that belongs. For a stray, tap its proper cage on the
  plan. Each stray adds a thread to the arc between its two cages, which is dotted while you carry
  it. After **Cage checked**, the big button drops off that cage's strays, closes it, and takes you
  to the next.
- **Carry.** The pile is a tag for each stray, in walking order. Drop them off in any order.
- **Closing.** Mix-ups are sorted by cause, each beside its count on earlier days. Where neighbors
  or look-alikes were confused more than once that day, one tap plans a swap or a new sign.
  **Turn the page** ends the day.
- **Floor.** Move cages and rewrite signs yourself, and see the jobs to do before the next sort.

## The rules

These are proved, for every state and every entry.

- **Each parcel counts once.** The cages' figures and the pile's add up to the number of parcels.
  Only Belongs and a new stray add one. A drop-off or a corrected miscount just moves one.
- **Delivering a stray never erases the mistake.** No entry changes where a stray was found or where
  it belonged.
- **A cage closes only when it's checked and nothing on the pile belongs in it,** and then it always
  can. No closed cage ever has a parcel on the pile.
- **A later stray reopens** the cage that it belongs in and the one that it was found in, and no
  others. They stay checked.
- **Undo reverses one whole entry.** An entry and then Undo leave the book exactly as it was.
- **Every stray is in exactly one mix-up,** each mix-up has the right count, and the worst is first.
- **The page can't be turned while a parcel is on the pile,** and the filed page has all its strays.
  That turning always asks first is proved too, by Stet's experimental model of a page.
- **No two cages share a bay or a code.** A suggested swap parts the pair, and a suggested code looks
  like no other sign, going by the two definitions below.

These are only tested: which cages count as neighbors or look-alikes, and so which cause a mix-up is
given; that there's a suggestion at all, and how good it is; the order of the round; saving, loading
and two tabs at once; and all that the screens draw and their buttons do. Opening with no network,
after a first visit, was only tried by hand.

The page can't see parcels, so it can't stop you pressing Belongs for a stray that you've already
dropped in that cage. It warns you on the tag, and again at the cage.

## Where the brief was silent

- **Neighbors** stand side by side in one row. Cages that face each other across the aisle aren't.
- **Look-alike codes** have the same length, and differ only by two swapped characters (K14, K41),
  by characters of similar shape (B80, B30), or by one character in three or four.
- A pair can be **both**, or **neither**. Those get their own headings, and not a guess.
- At a cage that's already checked, a tap on the plan asks whether you're moving on, have found a
  new stray, or had counted that stray as belonging. A wrong guess would count it twice.
- A day begins with its first entry, and keeps the floor that it began on. Changes to the floor apply
  from the next day, so they never alter why a past stray happened.
- You may turn the page with cages still open, since a route may not run, and you're told how many.
  Undo reaches back to the start of the day. It doesn't cover turning the page, changing the floor
  or changing cage.
- The book keeps its last 30 closing pages, and only the eight worst arcs on a plan are numbered.

## The code

Everything is in site/src, with tests and styles beside what they're for.

| Files | What they hold |
|-|-|
| rules.stet | The brief's rules for counting and closing, as claims. Start here |
| tally, journal, book | The count, its entries and Undo, and what's saved |
| floor, codes, round | The cages, their signs, and the walk round them |
| mix_ups, summary, remedy, arcs | What the closing page and the plan show |
| desk | The page's state |
| app, ui/ | The views |

It uses Stet's look, tabs, dialogs, icons and data table. It leaves out these parts:

- extra/undo keeps copies in memory, and this Undo has to outlast a reload and name its entry.
- Toasts would cover the big button, so the last entry has a line of its own.
- extra/sortable shifts every item between two places, where a swap moves only two heavy cages.
- Shortcuts need a keyboard, and this is for one thumb.
