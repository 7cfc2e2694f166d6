# Overnight Load Test Planner

A timeline of one night's load tests, which shows where separate runs pile up on a shared service.
It runs in the browser with no server, and keeps your plan there. It's written in Stet, whose pages
are experimental, and it has only been tried in Chromium.

    stet run --watch                # serves the page, and prints its address
    stet prove --thorough           # proves the claims
    stet test --thorough --scripts  # runs the tests, some of them in Chromium

## Using it

- **Drag a run** along the night. Its handles, or the sliders below, set its ramp, peak and hold.
  You can also type those three.
- **The strips** stack what each service receives against its dashed ceiling. To read a minute's
  totals, point at them, or Tab to them and use the arrows. The map gives each service's shares.
- **Red is a clash,** and nothing else has a color. A sentence names its service, minutes and runs,
  and its card gives the minute of its highest point and what each of them sends then. A button
  offers the nearest start that fits for each run that has one.
- **The underlines** in the chosen run's lane are the starts at which it fits. Drop its left edge on
  one, click one, or step through them with the arrow buttons.
- **Waits for** keeps the chosen run after another, such as a test after its warm-up.
- **Edit the system** opens its services and calls below the timeline. Each edit shows at once, is
  saved, and is one step to undo.
- You can add, rename, duplicate and remove runs, undo a change, and copy the schedule as text. The
  Help button lists the keys.

## Waits

- A run never starts before the end of the run that it waits for, and every run ends by 06:00.
- Picking a run to wait for moves the chosen one to that run's end, if it started earlier. If it
  would then pass 06:00, the pick is refused. It says why, and changes nothing. Picking "Nothing"
  frees a run where it is.
- Key presses in the closed list count as typing. They're one change, and each works from the plan
  before the first. Enter or leaving the list finishes it, and Escape or Ctrl+Z takes it back. A key
  that's refused leaves those before it as they were. A pick from the open list is always a change
  of its own, and keeps what any keys before it did.
- A waiting run that's moved earlier stops at that end.
- When the first run is moved later or lengthened, it pushes each run that waits for it just far
  enough, even into a clash. It stops where any of them would pass 06:00. A push changes only their
  starts, and is one step to undo with the change that made it.
- No run is pulled earlier, except that going back during one drag, slide or typing takes that push
  back. Each press of an arrow key on a run is a change of its own.
- A drop at an underline never moves another run. So a start isn't underlined if it would push one,
  or if it's before the end of the run that's waited for. The arrow buttons, the F key, a card's
  buttons and a duplicate go only to such fits. During a move, the underlines stay as they were.
- If a run has no fit, but would have one with no waits, the page says "No start fits while", and
  names the run that it waits for, or all that wait for it, in lane order. During a move, that goes
  by the plan from before it, as the underlines do.
- Several runs may wait for the same one, but no run both waits and is waited for.
- A waiting run's lane and its line in the copied schedule say "after" and the other's name.
- Removing a run frees those that wait for it, where they are. A duplicate waits for whatever its
  original does.
- Waits are saved, and older plans open with none. A saved plan that breaks these rules is
  unreadable.

## The system

- It has 1 to 12 services, each with a whole ceiling from 1 to 100,000 requests a second. A new one
  is "New service", with a ceiling of 1,000. Removing a service removes its calls, in and out.
- It has up to 24 calls, and at most one from any service to another. Each passes on a whole share
  from 1% to 500%. A service receives what's aimed at it, and its share of all that each caller
  receives, with nothing rounded.
- No route is a loop, or has more than four calls. Every run is aimed at a service that exists.
- An edit that would break one of those rules is refused. It says why, and changes nothing.
- Editing a service or a call never moves, reshapes, re-aims or removes a run.
- A new run is aimed at the service named Search, or else at the oldest.
- "Remove every run" keeps the system, "Restore the sample night" restores the sample's too, and
  "Start a new system" leaves one new service and no runs. None asks first. Each can be undone, until
  a reload or another tab's change clears Undo.
- A plan that was saved before systems could be edited opens on the sample system. A saved plan that
  breaks these rules is unreadable, except that its names are mended.

## Choices where the brief is silent

- The night is 22:00 to 06:00, with up to 16 runs. Starts, ramps and holds go in steps of 5 minutes.
  A ramp is 5 to 60 minutes, a hold up to 240, and a peak 10 to 1,500 requests a second, in tens.
- A run ramps down as it ramped up. It stops moving or growing where it would pass 06:00.
- Traffic that equals a ceiling is no clash.
- A clash is given in whole minutes, rounded outward. So an overload that ends at 22:19:10 and one
  that begins at 22:20:50 are one clash, with the runs of both.
- Traffic is shown rounded up to whole requests, and the map's shares up to two decimals. A clash's
  highest point is the earliest, if there's a tie.
- Every run that sends the service anything during a clash is responsible for it, however little. So
  a run doesn't fit where it would add to other runs' clash, but a clash that it has no part in
  doesn't stop it.
- A typed ramp, peak or hold goes to the closest allowed value. Anything but a number changes
  nothing. Any number may have commas between its thousands, and a share may end in "%".
- A service's name, a ceiling or a share takes effect at Enter, or when you leave its field or the
  page. Escape takes it back. "Search" is matched as names are, so "search" counts.
- A run fills at least three tenths of its lane's height, and more as its peak rises. The strips are
  to scale.
- The map keeps a word of up to 15 lower-case letters whole, even if the first is a capital. One
  that's too wide for its box is drawn narrower. A lane's hours stay on one line.
- In a window that's 1024 pixels wide or more, the lanes scroll to keep the top three strips in view.
  The sentence about fits scrolls if it takes more than three lines.
- A run may be dropped where it doesn't fit. A new or duplicated one goes to a fit, if there is one.
- A name that's taken gets a number, so no two runs in a sentence have the same one. Case, the kind
  and number of spaces, and characters that don't show don't count. You can type 40 characters. A
  saved plan is mended as it's read, and a blank name there is "Unnamed run". Services' names follow
  the same rules among themselves, with "Unnamed service".
- Wherever the cursor was, a drag or a slide is one change from press to release. The press takes
  the cursor out of its field, and what was typed there is kept, as its own step to undo.
- Choosing another run, or hiding or leaving the page, keeps what a drag, a slide or typing has done
  so far. Escape takes it back, and so does an interrupted touch. Tab alone never chooses a run.
- In every field, Ctrl+Z and Ctrl+Shift+Z do what the Undo and Redo buttons do, unless there's
  unfinished typing. Then Ctrl+Z takes back all of that, with its pushes, and nothing else, and
  Ctrl+Shift+Z does nothing. Unless you're typing in it, a field shows the value that's in use.
- If a run's shape has the focus when Undo, Redo or a finger chooses another, the focus goes to that
  one's.
- A change in another tab replaces this tab's plan, ends any drag, and clears its Undo.
- The plan is kept in the browser's ordinary storage, so a browser that's killed can lose up to a
  minute of changes.

## Limits

- A finger can't put the editor away.
- A right-to-left service name reverses its lanes' hours.
- Delete removes the chosen run even while the More menu is open.
- The page offers no way to a replaced or unreadable save.

## What's proved

These hold for every plan, on every system. Traffic is counted in whole units that are fine enough
never to round.

| Rule | In site/src |
|-|-|
| A service gets what's aimed at it, and the stated share of what each of its callers gets. | calls.stet, services.stet |
| No route is a loop or has more than four calls. No call is repeated, or names a service that isn't there. | system.stet, harms.stet |
| A new call is refused exactly when it's a repeat, a 25th, or would make a loop or too long a route. A 13th service is refused, and so is removing the last. | system.stet |
| An edit of the system alters only the service or call that it names. Removing a service removes just its own calls. | system.stet |
| A run's traffic at a service climbs evenly to exactly that service's share of its peak, holds, and falls. | run.stet |
| A minute is in a clash exactly when the service passes its ceiling at some instant of it, however brief. | instants.stet, clashes.stet |
| A clash is never split in two or given twice, and the earliest comes first. | clashes.stet |
| A run is held responsible exactly when it sends that service traffic during the clash, and every clash has such a run. | clashes.stet, harms.stet |
| A start fits exactly when the run, put there, ends by 06:00, is in no clash, starts no sooner than its wait allows, and pushes no run. Moving it doesn't change where it fits, unless that pushes a run. | fit.stet, drops.stet, harms.stet |
| A run would fit with no waits exactly when some start that ends by 06:00 leaves it in no clash. | fit.stet, drops.stet |
| A run that's moved straight to a fit lands just there, and alters no other run. | drops.stet, plan.stet |
| A start, ramp, peak or hold goes to the closest allowed value. It stops at its own limits, at the end of the run that's waited for, and where any run would pass 06:00. | dials.stet, waits.stet, plan.stet |
| Moving or reshaping a run pushes the runs that wait for it just far enough, and alters nothing else about them or any other run. | waits.stet, plan.stet |
| After a move, a reshape, a new wait or a removal, no run starts before the end of the one that it waits for, none passes 06:00, and none both waits and is waited for. | plan.stet, harms.stet |
| A run may wait for another exactly when no run would then both wait and be waited for. The wait is refused exactly when it would pass 06:00, and then nothing changes. Otherwise it moves only that run, and only as far as it must. | harms.stet, plan.stet |
| Removing a run frees those that wait for it, and moves none. Every other wait is for the same run as before. | plan.stet |
| The nearest fit is the nearest, or the earlier of a tie, and it's found whenever any start fits. | fit.stet, plan.stet |
| Adding a run alters no other, keeps its wait, and puts it at the nearest fit if there is one. Renaming alters only that run's name. | plan.stet |
| A night with no clashes has no instant over a ceiling, and a drop at an underlined start makes no overload worse. | harms.stet |
| A run that's alone clashes exactly when a service's share of its peak is more than the ceiling, in requests a second. | harms.stet |

The page draws from one `Board`, which holds the plan, the chosen run and any change that's under
way. board.stet proves these of it:

- Its clashes are those of its plan, even in the middle of a drag, and its underlines are the chosen
  run's fits. While a run is being moved, they're the fits from before the move.
- A drag changes just one of a run's start, ramp, peak and hold, and follows only its own pointer.
- A change to the runs alters only the chosen one, or adds or removes one. It may also push those
  that wait for it, but never leaves them earlier than the last finished change did.
- Until a drag, a slide or a typed number is finished, going back takes its pushes back, and giving
  it up brings back the plan from before it.
- Each option that's tried in "Waits for" works from the last finished change.
- A run that's dropped within half a step of one of its underlines lands on it, is in no clash, and
  leaves every other run where it was when the move began.
- An edit of the system alters no run. One that would remove a run's target is refused, and changes
  nothing.
- No two runs have the same name, and no two services, whatever was saved. Mending names alters
  nothing else.

Where the proofs stop:

- They don't say when a drag, a slide or typing begins or is finished. That's only tested, and the
  rules about going back, giving up and dropping at an underline all depend on it.
- They take as given which names count as the same or blank.
- A drag's pixels become minutes in floating point, which is only tested.
- Undo, starting over and another tab's change each replace the board. The rules hold of the new
  one, but that it has the right plan is only tested.
- They say nothing of code that stops with an error, or never ends. Only these are proved never to
  stop with one: finding the clashes and the fits, a drag's change to the board, and setting a wait
  or removing a run in a plan. That the search for a free name ends isn't proved. That working out
  the shares can't overflow is only tested, on the largest system.

## What's checked as it runs

A saved plan is checked against the rules for runs, waits and systems as it's read, and the sample
night stands in for one that fails. The page says so, and at the next change the old text is kept in
the browser's storage as "plan.unread". A page from before systems could be edited treats today's
plans that way too. One from before runs could wait opens them with no waits, and drops the waits if
it saves. That every run is aimed at a service that exists, and that every wait is kept, are checked
at each change to a plan, wherever they aren't proved. So are indexes and `require` lines, at each
call.

## What's only tested

No proof covers what's drawn, or which change a handler asks the board for. These are tested:

- That the sentences, figures, curves, red marks and underlines show what's on the board.
- Turning a drag, a slider or a key into a change, and the ways in which one can end. A slider lets
  go when another run is chosen, and the right button takes hold of nothing.
- That typing and the drag or slide after it are two whole changes, by mouse and by finger.
- What Undo's and Redo's keys do in each field, and what the field shows afterward.
- That the focus on a run's shape follows the choice.
- That Tab reaches the chosen run's settings and a minute's totals, and changes nothing on its way.
- That the handles leave a run's middle, its underlines and each other free to press, at several
  peaks, in Chromium.
- The peaks that are reported, the number that a taken name gets, and that no name is left blank
  or is cut off in its lane.
- The minute of a clash's highest point, what each run sends then, and where a new run is aimed.
- What the "Waits for" list shows, the "after" in a lane and in the schedule, the wording of a
  wait's refusal, and that a change and its pushes are one step to undo. Telling a key in the closed
  list from a pick in the open one.
- Reading a typed number, the wording of a refusal and the route or runs that it names, and that it
  leaves Undo and Redo alone. No key but Undo's and Redo's reaches a run from the system's panel.
- That the map has callers above what they call and no box on another, on generated systems. Where
  many calls cross, their labels may touch.
- That a long word stays whole and inside its box on the map, and a lane's hours on one line.
- Which reason is given when no start fits, and the runs that it names.
- That the top three strips stay in view at 1366 by 768, and that the lowest run is plain to see.
- That a plan from before systems could be edited opens on the sample system, and one from
  before runs could wait opens with no waits.
- Undo, two tabs at once, narrow screens, and saving. A `tested claim` checks after every event of
  every test that each finished change has been saved, and no unfinished one.
- That the page's own style sheets and views use color only for a clash's marks, however the color
  is written, and that the red, green and amber of Stet's look are replaced by grays. The look's
  other styles aren't checked, nor the tables', nor what the browser draws, such as a select's list.

The clashes are also compared with a slow exact model, on generated systems and nights, and the whole
page with a plain list of runs, after generated steps.

No test limits how long a drag takes. To time one on the largest system with 16 runs, run
`stet profile site/src/largest.tests --only dragged`, or `--only pushes` for one that pushes 15.

## The code

The files that are named above have the rules, with no vars or views. planner.stet holds the board
and saves it, app.stet puts the views together, and the styles are in site/styles.

The page uses Stet's look, icons, dialog, menus, tooltips, toasts, shortcuts, extra/undo, and
extra/data_table for the services and calls. It leaves out some parts that might seem to fit.
extra/sortable puts rows in order, and a run is dragged to a time. The lanes and strips are drawings
on one axis, and not tables. The tables have plain fields in place of extra/data_table/grid, which
changes whole blocks of cells, since each edit here is refused or undone by itself. extra/zoomable
would take over the drag, and the whole night fits on the screen. extra/panes would let the lanes be
dragged over the strips that have to stay in view. "Waits for" is a plain select and not
widgets/combobox, since it has at most 16 options.
