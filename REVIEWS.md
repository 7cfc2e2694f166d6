# Reviews

These are as they were written. Bugs 1 to 4 have since been mended, and questions 1, 2 and 5 were
answered by changing the page. For 3, 4, 6 and 7 the owner kept it as built, as README.md says.

## 2027-01-08, after "Let a run wait for another" (6a16397)

Tried in Chromium, by mouse, keys and touch: waits, pushes and Undo; typed numbers; two tabs; full
storage; an unreadable save; a rollback; 28 odd names on the map; a phone's screen; and 12 services,
24 calls and 15 pushed runs. About 2,500 random steps on 88 generated plans were compared with a
separate exact model, for clashes, cards, underlines, waits and what's saved. The only five
differences were presses that landed on a toast. No wrong clash or underline was found.

### Bugs

Both begin from the sample night, with Search spike made to wait for Catalog crawl, so that it's
03:30–04:00, and with Catalog crawl chosen.

**1. A slide that begins while the cursor is in a field isn't taken back, so a drop at an underline
can move another run.**

- Input: click in the Name field. With the mouse, press on the Start slider's track at 02:20, away
  from its knob. Keep hold, slide back to 01:00, which is underlined, and let go.
- Right: Search spike is 03:30–04:00, as it is without the click in Name. The ticket says that going
  back during one slide takes the push back, and SPEC.md that a drop at an underline never moves
  another run.
- Seen: Search spike is left at 04:40–05:10, and saved there. Nothing says so.
- It's the same with the cursor in a number field, where Enter leaves it, or after typing a ceiling,
  and with the Hold slider. Such a slide takes two Undos, where the ticket says one.
- Escape doesn't take it back either, even with no waits. On the sample night, click in Name, press
  near the right end of the Peak slider, and press Escape before letting go. Checkout rush's peak
  should be 780 again. It was saved as 1,410.

**2. Ctrl+Z after a typed number undoes the change, but not its push.**

- Input: type 60 as the hold, and press Enter. Search spike goes to 04:10. Press Ctrl+Z.
- Right: the hold is 20 and Search spike is at 03:30, as after the Undo button. Help gives Ctrl+Z as
  Undo, and the ticket says that a change and its pushes are one step to undo.
- Seen: the hold is 20 again, so it looks undone, but Search spike stays at 04:10, however often
  Ctrl+Z is pressed. After Enter, the Undo button first brings back the hold of 60.

### For the owner to decide

These look deliberate, but could hurt.

1. **"No start fits" can be said of a run that only needs moving.** On the sample night, make Catalog
   crawl wait for Checkout rush, and choose Checkout rush. It has no underline and no Move button,
   and the page says "No start fits. Shorten it, lower its peak or move another run." Yet dragging
   it to 00:40 clears every clash, by pushing Catalog crawl. SPEC.md rules out that underline.
   Should the sentence say that a wait is the reason?
2. **Arrowing through the closed "Waits for" list moves the run for each option on the way.** For
   Checkout rush, three presses of Down reach Search spike, and leave it at 03:30. Picked from the
   open list, it's at 02:10. Should only the last pick count?
3. **Right and then Left leaves a push behind.** In the bugs' plan, that returns Catalog crawl to
   01:10, and leaves Search spike at 03:35. The keys have no way to try a start and come back, but
   Undo. Should a string of presses be one change?
4. **A rollback drops the waits without a word,** at the first change on the older page. The old
   text is kept in the browser's storage as "plan.replaced", but the page offers no way to it, nor to
   an unreadable plan's "plan.unread". Should it?

## 2027-01-08, a second look (ade19d6)

Tried in Chromium, where the review above didn't look: shortcuts in fields, lists, Help, the menu and
the middle of a drag; double clicks; Back, and a reload while typing; blocked storage; oddly written
numbers; an input method; Hebrew names; dark mode, high contrast and short windows. About 1,100
random steps, most of them edits of the system, with refusals, Undo, Redo and starting over, were
compared with a separate exact model. The drawn curves, red bands, sentences, readings, the map's
shares, the copied schedule and what's saved never differed.

### Bugs

These two are akin to bug 2, but need no wait, so mending only its push would leave them. Both begin
from the sample night, and were seen in the released build too. Bugs 1 and 2 are still open.

**3. Ctrl+Z after a typed peak sets a peak that she never chose, and that hides a clash.**

- Input: with Checkout rush chosen, select its peak of 780, type 900 and press Enter. Press Ctrl+Z
  once, and then click Browse soak's name.
- Right: the peak is 780 again, with both of the sample's clashes. Help gives Ctrl+Z as Undo, and
  Enter had finished the change.
- Seen: the field reads "9", the peak becomes 10, and the click saves that. The Database clash is
  gone. It then takes two presses of the Undo button, by way of 900, to get 780 back. Typing 500 or
  650 ends at 10 too. A second Ctrl+Z, before the click, does bring back 780.
- It also happens from another field. Click in Name after the Enter, and Ctrl+Z there still makes the
  peak 10.

**4. Ctrl+Z after a typed ceiling shows the old ceiling while the new one still holds, or does
nothing.**

- Input: edit the system, type 900 as Database's ceiling and press Enter. Press Ctrl+Z.
- Right: the ceiling is 750, and the Database clash is back. README.md says that each edit of the
  system shows at once and is one step to undo, and that Undo's key works from that panel.
- Seen: the field reads 750, but the strip says "peak 851 of 900 req/s" and Database has no clash,
  until she leaves the field.
- With 2000 in place of 900, Ctrl+Z in the field does nothing, however often it's pressed. The same
  goes for a hold of 62, which the page rewrites as 60.

### For the owner to decide

5. **After Ctrl+Z, an arrow can move a run that isn't the chosen one.** Click Checkout rush's shape
   and press Right. Click Search spike's shape, and press Ctrl+Z, which chooses Checkout rush again.
   Right now moves Search spike, which kept the focus. Should the focus follow the choice?
6. **Only Escape lets go of the chosen run without changing the plan,** so a finger can't put the
   editor away. On a phone that's held sideways, at 667 by 320, it covers 182 pixels, and the first
   screen shows no run. Should it have a button that closes it?
7. **A service with a Hebrew name turns its lanes' hours around.** Rename Checkout to "קופה", and
   Checkout rush's 23:40–00:50 is drawn as "00:50–23:40", among lanes that read left to right.
   Should hours always read that way?
