# Reviews

## 2027-01-08, at 761d442

One small bug was found. On an upright phone with one tab, no count came out wrong, apart from the
gaps that are listed for the owner below.

### What was tried

All of it was on the released site in Chromium, mostly by touch. No real phone was used.

- 16,000 random presses at four screen sizes, with floors changed, pages turned and reloads. Count,
  Carry and Closing always agreed with a separate replay of the saved entries, and nothing panicked.
- Start again at ten screen sizes, backing out, and Undo after the browser was killed. Double taps
  on the answers to Start again, Change cage and Turn the page.
- Fourteen cages at 320 by 568, with badges of 1, 12 and 101, a tick and a lock, the code WWWW, and
  a place with markup, Hebrew and an emoji. No mark covered a code.
- Full storage, a frozen tab, two tabs at once, a tab of the last release beside one of this, and a
  saved book cut short, twice.
- A day of 10,000 parcels and 500 strays, with 30 filed pages. No tap took more than 0.35 s.

### Bugs

1. **On a sideways phone or a tablet, "Yes, start again" lies over part of Belongs, so a thumb that
   keeps counting wipes the cage.**
   - Input: on a new book at 667 by 330, tap Belongs 7 times at the point (202, 263), near its left
     end. Tap Start again once, as a slip. Tap the first point 4 more times, 0.7 s apart.
   - Right answer: K14 keeps its 7. README.md says that "Keep the count" lies where Belongs was, and
     TICKET.md that a slip of the thumb can't do it.
   - What it did: the first of those taps wiped the 7, and the rest counted. K14 showed 3, and the
     last entry was "No. 11 1 counted in K14", so nothing on the screen told of the wipe. Four Undos
     would reach it, if she noticed.
   - It did the same at 844 by 390, at (290, 323), and at 1024 by 768, at (350, 695). The two buttons
     share only a strip, from 27 by 16 to 88 by 13 pixels, at each of seven sizes from 667 to 1280
     wide. They share none at 320, 375 or 390 wide.

### For the owner to decide

Each of these was seen. They're known or look deliberate, but could hurt.

1. **Start again doesn't always go back to 0,** as the ticket asks. Count 5 in M6, drop off 2 strays
   there, and start it again: it holds 2. The question and Count both say to skip 2, but if she counts
   all 7 from the top, the book has 9 parcels.
2. **A stray can be counted twice, with no warning at the tap.**
   - In K14, count 3, find a stray for K41, start again, and enter the same four. Closing has 5
     parcels and 2 strays, and its headline is "Rewrite a sign", on the strength of one parcel. The
     question before starting again says nothing of the pile.
   - Press Belongs, see that it's a stray, and tap its cage: 2 parcels for 1.
   - Drop a stray in open M6, and there tap N6 for it: 2 parcels and 2 strays for 1.
3. **A stray that never was can only be removed by undoing everything since.** Brush K41 on the plan,
   and count 30 more. Start again leaves the stray, Send on refuses K14, and the page can't be turned
   until it's dropped off somewhere. Otherwise it takes 31 Undos.
4. **Waiting jobs go in one tap, with no question and no Undo.** Add a cage, and press Clear the floor
   and then Forget these jobs: the old floor comes back, without the new cage. Forget these jobs is
   beside Jobs done, and would take a whole depot that had just been typed in.
5. **A tab that failed to save stays unsaved once another tab has saved.** Count 5, fill the storage,
   and count 3 more. Make room, and count in a second tab before the first tries again. The first
   says "Keep the page open", but that doesn't help, and what's counted there is lost on a reload.
6. **Two windows that count at the same moment lose entries without a word.** Of 100 presses, 50 in
   each and 20 ms apart, 88 were kept. One person couldn't do that.
7. **A damaged book can't be got back from the page.** With its last 30 bytes cut off, a new book
   begins. The warning goes at the first entry, and nothing then shows that the old one was kept.
8. **Two places can look the same.** "kiln  lane", with two spaces, is accepted beside Kiln Lane. Jobs
   name their cages by place.

## 2027-01-08, at aa930af

A second review of the same code, which looked where the first didn't. It found two bugs, and the
first loses counts. The bug above is still open, and wasn't tried again.

### What was tried

All of it was on the released site in Chromium, mostly by touch. No real phone was used, and
README.md's proved rules weren't checked against their claims again. Nothing panicked.

- Whatever moves under a thumb: the warnings, Undo's line and Carry's tags. Double taps on Save,
  Take it away, the question at a checked cage and Floor's buttons, none of which changed the book
  a second time.
- Midnight during a count, and six locales and time zones, with a new year, a leap day and 1970.
  Each page had the right date.
- An update from the last release, a rollback and an update again. A server that fails, hangs or
  stalls, and an update whose script never comes: the page opened with its count each time.
- Blocked storage, the browser's Back, the keyboard, large text, and turning the phone with a
  question or a form open.
- Ties, the sample's suggestions, 126 added routes over nine days with reloads, a floor of one
  column, codes such as 007, 1E5 and NULL, and places with control characters.

### Bugs

1. **On a small phone, a warning pushes Undo over part of Belongs, so a thumb that keeps counting
   takes parcels away.** It happens at midnight, and when a save fails.
   - Input: on a new book at 375 by 553, with the clock at 23:59:30, tap Belongs every 0.7 s at
     (317, 418), near its top right corner. "An earlier day's page is still open" came after 41 taps.
     Tap the same point 10 more times.
   - Right answer: K14 holds 51. README.md says that the page takes entries after midnight, and she
     did nothing but tap where Belongs was, with her eyes on the parcels.
   - What it did: each of the 10 taps was an Undo, and K14 held 31. Only the last one is shown struck
     out, and there's no way to redo them.
   - With full storage: count 20 at that point, fill the storage, and tap 10 more times. README.md
     says that the count goes on, so the answer is 30. It went 21, 20, 21, 20, and ended at 20, with
     no warning left on the screen.
   - The strip is 88 by 28 pixels, at 320 by 568 as well. There's none at 390 by 664 or 412 by 780.
2. **In a tie, the headline can follow the pair that was found last, and so give the other advice.**
   This one is small, since the page does say that there's a tie.
   - Input: on a new book, count 5 in K14, and check it. Go to T29, and find 2 strays for B80. Go back
     to K14, and twice tap K41 and "A stray I'd counted as belonging". Open Closing.
   - Right answer: "Move a cage", for T29 and B80. README.md says that the headline follows the pair
     that was found first, and it does if the last two are "A stray I hadn't counted".
   - What it did: "Rewrite a sign. K14 and K41 were confused most, 2 times, level with 1 other pair."

### For the owner to decide

Each of these was seen. They're known or look deliberate, but could hurt.

1. **A depot that numbers its routes is never told to move a cage.** With R01 to R09, all 36 pairs
   are look-alikes, since they differ by one character in three. Six strays between R01 and R02, side
   by side, gave "Both at once" and a new sign. Closing can't separate the two causes there.
2. **Carry's tags jump up two seconds after a drop-off.** At 390 by 664, carry strays for M6, N6 and
   T29. Drop off M6's, and 2.1 s later tap where N6's Drop off has just been. T29's is marked as
   dropped, and N6's stays on the pile.
3. **One slip on Cage checked sends the rest of the count to the next cage.** Count 5 in K14, brush
   Cage checked, and tap the big button 6 more times, 0.7 s apart. K14 is closed with 5, and M6 has 4.
4. **One tap during a rollback hides the whole book for good.** Start a cage again, and go back to
   the last release, which can't read the book. Press Belongs once, and update again. The count, the
   filed pages and her own floor don't come back, though this release could read them, and nothing
   says that they were kept. Without that tap, all of it comes back.
5. **A depot can be typed into the sample, and lost.** The sample's Floor also asks "Setting out your
   own depot?". The banner says that nothing is saved, but Back to my book drops it all unasked.
6. **A job can send a cage to a bay that's still full.** Move M6 to bay 6, and then K14 to M6's old
   bay. K14's job is listed first, though README.md says that the order can be followed.
7. **Larger text makes the cage's sign smaller.** At 375 by 553, it has shrunk with the browser's
   text at 150%. At 200% it's blank, and Belongs and the Floor tab run off the side.
