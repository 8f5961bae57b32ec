# Reviews

## 2027-01-08, at 761d442

One small bug was found. On an upright phone with one tab, no count came out wrong, apart from the
gaps that are listed for the owner below.

### What was tried

All of it was on the released site in Chromium, mostly by touch. No real phone was used.

- 16,000 random presses at four screen sizes, with floors changed, pages turned and reloads. Count,
  Carry and Closing always agreed with a separate replay of the saved entries, and nothing panicked.
- Start again at ten screen sizes, backing out, and Undo after the browser was killed. Double taps
  on the answers to Start again, Change cage and Turn the page.
- Fourteen cages at 320 by 568, with badges of 1, 12 and 101, a tick and a lock, the code WWWW, and
  a place with markup, Hebrew and an emoji. No mark covered a code.
- Full storage, a frozen tab, two tabs at once, a tab of the last release beside one of this, and a
  saved book cut short, twice.
- A day of 10,000 parcels and 500 strays, with 30 filed pages. No tap took more than 0.35 s.

### Bugs

1. **On a sideways phone or a tablet, "Yes, start again" lies over part of Belongs, so a thumb that
   keeps counting wipes the cage.**
   - Input: on a new book at 667 by 330, tap Belongs 7 times at the point (202, 263), near its left
     end. Tap Start again once, as a slip. Tap the first point 4 more times, 0.7 s apart.
   - Right answer: K14 keeps its 7. README.md says that "Keep the count" lies where Belongs was, and
     TICKET.md that a slip of the thumb can't do it.
   - What it did: the first of those taps wiped the 7, and the rest counted. K14 showed 3, and the
     last entry was "No. 11 1 counted in K14", so nothing on the screen told of the wipe. Four Undos
     would reach it, if she noticed.
   - It did the same at 844 by 390, at (290, 323), and at 1024 by 768, at (350, 695). The two buttons
     share only a strip, from 27 by 16 to 88 by 13 pixels, at each of seven sizes from 667 to 1280
     wide. They share none at 320, 375 or 390 wide.

### For the owner to decide

Each of these was seen. They're known or look deliberate, but could hurt.

1. **Start again doesn't always go back to 0,** as the ticket asks. Count 5 in M6, drop off 2 strays
   there, and start it again: it holds 2. The question and Count both say to skip 2, but if she counts
   all 7 from the top, the book has 9 parcels.
2. **A stray can be counted twice, with no warning at the tap.**
   - In K14, count 3, find a stray for K41, start again, and enter the same four. Closing has 5
     parcels and 2 strays, and its headline is "Rewrite a sign", on the strength of one parcel. The
     question before starting again says nothing of the pile.
   - Press Belongs, see that it's a stray, and tap its cage: 2 parcels for 1.
   - Drop a stray in open M6, and there tap N6 for it: 2 parcels and 2 strays for 1.
3. **A stray that never was can only be removed by undoing everything since.** Brush K41 on the plan,
   and count 30 more. Start again leaves the stray, Send on refuses K14, and the page can't be turned
   until it's dropped off somewhere. Otherwise it takes 31 Undos.
4. **Waiting jobs go in one tap, with no question and no Undo.** Add a cage, and press Clear the floor
   and then Forget these jobs: the old floor comes back, without the new cage. Forget these jobs is
   beside Jobs done, and would take a whole depot that had just been typed in.
5. **A tab that failed to save stays unsaved once another tab has saved.** Count 5, fill the storage,
   and count 3 more. Make room, and count in a second tab before the first tries again. The first
   says "Keep the page open", but that doesn't help, and what's counted there is lost on a reload.
6. **Two windows that count at the same moment lose entries without a word.** Of 100 presses, 50 in
   each and 20 ms apart, 88 were kept. One person couldn't do that.
7. **A damaged book can't be got back from the page.** With its last 30 bytes cut off, a new book
   begins. The warning goes at the first entry, and nothing then shows that the old one was kept.
8. **Two places can look the same.** "kiln  lane", with two spaces, is accepted beside Kiln Lane. Jobs
   name their cages by place.
