# Overnight Load Test Planner

This page helps you plan one night of load tests on a staging system. Two tests that are aimed at
different services can both land on one database, and spoil each other's results. The page shows
such a clash beforehand, and shows where each test could start instead.

It runs in the browser with no server, and keeps your plan there. It's written in Stet, whose pages
are experimental, and it has only been tried in Chromium.

## Running it

Run this in the project's folder, and open the address that it prints, which is usually
http://127.0.0.1:8080.

    stet run --watch

These two check a change, and take about 12 minutes together. Some of the tests need Chromium.

    stet prove --thorough
    stet test --thorough --scripts

## Clearing the sample night

Each test is a *run*, with a lane of its own. Its traffic ramps up, holds at a peak and ramps down.
Below the lanes, each service has a *strip* that stacks what it receives against its dashed ceiling.
Red marks a clash, and nothing else has a color.

1. Open the page. If you've used it before, pick "Restore the sample night" from the More menu (⋯).
   It has two clashes, and the first one's card says:

   > Browse soak and Checkout rush push Database past its ceiling from 23:52 to 00:38.

2. Checkout rush is already chosen, so the starts at which it fits are underlined in its lane. The
   editor along the bottom says "Fits if it starts at 00:40 or 02:40–03:40." Drag the run until its
   left edge is on the underline at 00:40. One clash is left:

   > Catalog crawl and Search spike push Catalog past its ceiling from 01:52 to 02:01.

3. On that card, click "Move Search spike to 02:40". The page now says:

   > Every service stays within its ceiling all night.

To plan a night of your own, click "Edit the system" and enter your services and the calls between
them. Then add your runs, and shape each with its handles or in the editor. The More menu copies the
schedule as text, and the Help button lists the keys.

## What's proved and what's only tested

The brief, SPEC.md, has two rules.

**A clash is marked exactly when combined traffic passes a ceiling, even briefly in the middle of a
ramp.** It's proved that the page finds just those minutes, for every plan on every system. That the
red marks and the sentences show what it found is only tested.

**Dropping a run at an underlined time never puts it in a clash or moves another run.** This is
proved for any drop within half a step of an underline. Drawing the underlines, turning the
pointer's pixels into minutes, and telling when a drag begins and ends are only tested.

### Proved

Traffic is counted in whole units that are fine enough never to round.

| Rule | In site/src |
|-|-|
| A service gets what's aimed at it, and the stated share of what each of its callers gets. | calls.stet, services.stet |
| A run's traffic at a service climbs evenly to exactly that service's share of its peak, holds, and falls. | run.stet |
| A minute is in a clash exactly when the service passes its ceiling at some instant of it. So a night with no clashes has no instant over a ceiling. | instants.stet, clashes.stet, harms.stet |
| A run that's alone clashes exactly when a service's share of its peak is more than the ceiling. | harms.stet |
| A clash is never split or given twice, and the earliest comes first. A run is held responsible exactly when it sends that service traffic during the clash, and every clash has such a run. | clashes.stet, harms.stet |
| A start fits exactly when the run, put there, ends by 06:00, is in no clash, starts no sooner than its wait allows, and pushes no run. With no waits, it would fit exactly where the first two hold. | room.stet, fit.stet, drops.stet, harms.stet |
| A run that's moved straight to a fit lands just there, alters no other run, and makes no overload worse. Moving it doesn't change where it fits, unless that pushes a run. | drops.stet, plan.stet, harms.stet |
| The nearest fit is the nearest, or the earlier of a tie, and it's found whenever any start fits. | fit.stet, plan.stet |
| A start, ramp, peak or hold goes to the closest value that its limits, the waits and 06:00 allow. That pushes the runs that wait for it just far enough, and alters nothing else. | dials.stet, waits.stet, plan.stet |
| After a move, a reshape, a new wait or a removal, no run starts before the end of the one that it waits for, none passes 06:00, and none both waits and is waited for. | plan.stet, harms.stet |
| A run may wait for another exactly when no run would then both wait and be waited for. The wait is refused exactly when it would pass 06:00, and then nothing changes. Otherwise it moves only that run, and only as far as it must. | harms.stet, plan.stet |
| Adding a run alters no other, keeps its wait, and puts it at the nearest fit if there is one. Renaming alters only its name. Removing it frees just those that wait for it, and moves none. | plan.stet |
| No route is a loop or has more than four calls, and no call is repeated or names a missing service. A new call is refused exactly when it's a repeat, a 25th, or would make such a route. A 13th service is refused, and so is removing the last. | system.stet, harms.stet |
| An edit of the system alters only the service or call that it names, and a removed service's calls. It alters no run. One that would remove a run's target is refused, and changes nothing. | system.stet, board.stet |

The page draws from one `Board`, which holds the plan, the chosen run and any change that's under
way. board.stet proves these of it:

- Its clashes are those of its plan, even in the middle of a drag. Its underlines are the chosen
  run's fits, or during a move, the fits from before it.
- A drag changes just one of a run's start, ramp, peak and hold, and follows only its own pointer.
- A change to the runs alters only the chosen one, or adds or removes one. It may also push those
  that wait for it, but never leaves them earlier than the last finished change did.
- Until a drag, a slide or a typed number is finished, going back takes its pushes back, and giving
  it up brings back the plan from before it. Each option that's tried in "Waits for" works from the
  last finished change.
- No two runs have the same name, and no two services, whatever was saved. Mending names alters
  nothing else.

The proofs take as given which names count as the same or blank. They say nothing of code that stops
with an error, or never ends, and that the search for a free name ends isn't proved. Only these are
proved never to stop with an error: finding the clashes and the fits, a drag's change to the board,
and setting a wait or removing a run in a plan.

### Checked as the page runs

A saved plan is checked against the rules for runs, waits and systems as it's read. That every run
is aimed at a service that exists, and that every wait is kept, are checked at each change, wherever
they aren't proved. So are indexes and `require` lines, at each call.

### Only tested

No proof covers what's drawn, or which change a handler asks the board for. So the tests check:

- When a drag, a slide or typing begins and ends, by mouse, finger and keys. The proofs about going
  back, giving up and dropping all depend on that.
- That Undo, starting over and another tab's change give the board the right plan. After every event
  of every test, a `tested claim` checks that each finished change is saved, and no unfinished one.
- The sentences, figures, curves and lists, such as a clash's highest point, the reason that no
  start fits, and the route that a refusal names.
- Reading a typed number, the number that a taken name gets, that no name is left blank, where a new
  run is aimed, and that older plans open.
- The keys and the focus, and telling a key in the closed "Waits for" list from a pick in the open
  one.
- The layout in Chromium, from a phone's width up. No name is cut off, the handles leave a run and
  its underlines free to press, and the top three strips are in view at 1366 by 768.
- That the map has callers above what they call and no box on another, on generated systems.
- That working out the shares doesn't overflow, on the largest system.
- That the page's own styles and views use color only for a clash, and replace the red, green and
  amber of Stet's look with grays. The rest of the look isn't checked, nor the tables' styles, nor
  what the browser draws, such as an open list.

The clashes are also compared with a slow exact model, on generated systems and nights, and the
whole page with a plain list of runs, after generated steps.

## The rules

### Runs

- The night is 22:00 to 06:00, with up to 16 runs. Starts, ramps and holds go in steps of 5 minutes.
  A ramp is 5 to 60 minutes, a hold up to 240, and a peak 10 to 1,500 requests a second, in tens.
- A run ramps down as it ramped up. It stops moving or growing where it would pass 06:00.
- You can add, rename, duplicate and remove runs. A new run is aimed at the service named Search, or
  else at the oldest. That's matched as names are, so "search" counts.

### Clashes

- Traffic that equals a ceiling is no clash.
- A clash is given in whole minutes, rounded outward. So an overload that ends at 22:19:10 and one
  that begins at 22:20:50 are one clash, with the runs of both.
- Every run that sends the service anything during a clash is responsible for it, however little.
- A clash's card names its service, minutes and runs. It gives the minute of its highest point, or
  the earliest of a tie, and what each run sends then. A button offers the nearest fit for each run
  that has one.

### Fits

- A start fits, and is underlined, if the run would be in no clash there, would start no sooner than
  its wait allows, and would push no run. So a run doesn't fit where it would add to other runs'
  clash, but a clash that it has no part in doesn't stop it.
- A click on an underline, the editor's arrow buttons, the F key and a card's buttons go only to
  fits. A new or duplicated run goes to a fit, if there is one. A run may be dropped where it
  doesn't fit.
- If a run has no fit, but would have one with no waits, the page says "No start fits while", and
  names the run that it waits for, or all that wait for it, in lane order.
- During a move, the underlines and that sentence go by the plan from before it.

### Waits

- "Waits for" keeps the chosen run after another, such as a test after its warm-up. The run never
  starts before the other ends, and stops there if it's moved earlier. Several runs may wait for the
  same one, but no run both waits and is waited for.
- Picking a run moves the chosen one to that run's end, if it started earlier. If it would then pass
  06:00, the pick is refused. It says why, and changes nothing.
- Picking "Nothing" frees a run where it is, and so does removing the run that it waits for. A
  duplicate waits for whatever its original does.
- A run that's moved later or lengthened pushes each run that waits for it just far enough, even
  into a clash. It stops where any of them would pass 06:00. A push changes only their starts.
- No run is pulled earlier, except that going back during one drag, slide or typing takes that push
  back.
- A waiting run's lane and its line in the copied schedule say "after" and the other's name.

### The system

- It has 1 to 12 services, each with a whole ceiling from 1 to 100,000 requests a second. A new one
  is "New service", with a ceiling of 1,000. Removing a service removes its calls, in and out.
- It has up to 24 calls, and at most one from any service to another. Each passes on a whole share
  from 1% to 500%. A service receives what's aimed at it, and its share of all that each caller
  receives, with nothing rounded.
- No route is a loop, or has more than four calls. Every run is aimed at a service that exists.
- An edit that would break one of those rules is refused. It says why, and changes nothing, not even
  Undo and Redo. Any other shows at once, and never moves, reshapes, re-aims or removes a run.
- "Remove every run" keeps the system, "Restore the sample night" restores the sample's too, and
  "Start a new system" leaves one new service and no runs. None asks first, and each can be undone.

### Names and numbers

- You can type a name of 40 characters. One that's taken gets a number, so no two runs have the same
  name, and no two services. Case, the kind and number of spaces, and characters that don't show
  don't count.
- A typed ramp, peak or hold goes to the closest allowed value, and anything but a number changes
  nothing. Any number may have commas between its thousands, and a share may end in "%".

### Changes, typing, Escape and Undo

- A change is saved once it's finished, and is one step to undo, with its pushes. Each edit of the
  system is a change, and so is each press of an arrow key on a run, or of a key in "Aimed at".
- **A drag or a slide** is one change from press to release. The press takes the cursor out of its
  field, and finishes what was typed there, as a change of its own. The right button takes hold of
  nothing.
- **Typing** is one change, which Enter or leaving the field finishes. A run's fields show each key
  at once, but the system's take effect only when they're finished. Unless you're typing in it, a
  field shows the value that's in use.
- **Keys in the closed "Waits for" list** count as typing, and each works from the plan before the
  first. A key that's refused leaves those before it unfinished. A pick from the open list is always
  a change of its own, and keeps what any keys before it did.
- Choosing another run, or hiding or leaving the page, finishes a drag, a slide or typing as it
  stands. A slider lets go when another run is chosen.
- **Escape** takes back an unfinished drag, slide or typing, and an interrupted touch takes back its
  drag or slide. With nothing unfinished, Escape lets go of the chosen run, except in the system's
  panel. No key but Undo's and Redo's reaches a run from there.
- **Undo and Redo** first finish whatever is under way. Ctrl+Z and Ctrl+Shift+Z do the same in every
  field, unless there's unfinished typing. Then Ctrl+Z takes back all of that and nothing else, and
  Ctrl+Shift+Z does nothing.
- A reload clears Undo. A change in another tab does too, and also replaces this tab's plan and ends
  any drag.

### The focus

- Tab reaches the chosen run's settings, and never chooses a run by itself.
- If a run's shape has the focus when Undo, Redo or a finger chooses another, the focus goes to that
  one's.

### What's drawn

- Traffic is shown rounded up to whole requests, and the map's shares up to two decimals. To read a
  minute's totals, point at the strips, or Tab to them and use the arrows.
- A run fills at least three tenths of its lane's height, and more as its peak rises. The strips are
  to scale.
- The map gives each service's shares. It keeps a word of up to 15 lower-case letters whole, even if
  the first is a capital, and draws one narrower if it's too wide for its box. A lane's hours stay
  on one line.
- In a window that's 1024 pixels wide or more, the lanes scroll to keep the top three strips in
  view, apart from the first limit below. The sentence about fits scrolls if it takes more than
  three lines.

### Saved plans

- A plan is saved with its system and its waits. One from before systems could be edited opens on
  the sample system, and one from before runs could wait opens with no waits.
- Names are mended as a plan is read, and a blank one becomes "Unnamed run" or "Unnamed service".
- A plan that breaks any other rule for runs, waits or systems is unreadable. The page says so and
  shows the sample night. At the next change, the old text is kept in the browser's storage as
  "plan.unread".
- A page from before systems could be edited finds today's plans unreadable. One from before runs
  could wait opens them with no waits, and drops the waits if it saves.

## Limits

- At 1024 by 768 with 16 runs, the editor covers part of the third strip until you scroll.
- "Waits for" and the Undo in the browser's own menu are untried on a Mac.
- The plan is kept in the browser's ordinary storage, so a browser that's killed can lose up to a
  minute of changes. The page offers no way to a replaced or unreadable save.
- A finger can't put the editor away.
- Delete removes the chosen run even while the More menu is open, and Ctrl+Escape lets go of it even
  from the system's panel.
- A right-to-left service name reverses its lanes' hours.
- Where many calls cross on the map, their labels may touch.

## The code

The files in the table above have the rules, with no vars or views. room.stet says what a fit is,
and model.tests is the slow model, so neither may be merged with the code that it checks.
planner.stet holds the board and saves it, typing.stet has the fields and their keys, and app.stet
puts the views together. The styles are in site/styles. The tests are filed by subject, and share
helpers.tests.

No test limits how long a drag takes. To time one on the largest system with 16 runs, run `stet
profile site/src/largest.tests --only dragged`, or `--only pushes` for one that pushes 15.

The page uses Stet's look, icons, dialog, menus, tooltips, toasts, shortcuts, extra/undo, and
extra/data_table for the services and calls. It leaves out some parts that might seem to fit:

- extra/sortable puts rows in order, but a run is dragged to a time.
- The lanes and strips are drawings on one axis, and not tables.
- extra/data_table/grid changes whole blocks of cells, but each edit here is refused or undone by
  itself.
- extra/zoomable would take over the drag, and the whole night fits on the screen.
- extra/panes would let the lanes be dragged over the strips that have to stay in view.
- "Waits for" has at most 16 options, so it's a plain select and not widgets/combobox.
