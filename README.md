# Overnight Load Test Planner

A timeline of one night's load tests, which shows where separate runs pile up on a shared service.
It runs in the browser with no server, and keeps your plan there. It's written in Stet, whose pages
are experimental, and it has only been tried in Chromium.

    stet run --watch                # serves the page, and prints its address
    stet prove --thorough           # proves the claims
    stet test --thorough --scripts  # runs the tests, some of them in Chromium

## Using it

- **Drag a run** along the night. Its handles, or the sliders below, set its ramp, peak and hold.
- **The strips** stack what each service receives against its dashed ceiling. Point at them to read
  a minute's totals. The map gives the share that each service passes on.
- **Red is a clash,** and nothing else has a color. A sentence names its service, minutes and runs,
  and a button offers the nearest start that fits for each run that has one.
- **The underlines** in the chosen run's lane are the starts at which it fits. Drop its left edge on
  one, click one, or step through them with the arrow buttons.
- You can add, rename, duplicate and remove runs, undo a change, and copy the schedule as text. The
  Help button lists the keys.

## Choices where the brief is silent

- The night is 22:00 to 06:00, with up to 16 runs. Starts, ramps and holds go in steps of 5 minutes.
  A ramp is 5 to 60 minutes, a hold up to 240, and a peak 10 to 1,500 requests a second.
- A run ramps down as it ramped up. It stops moving or growing where it would pass 06:00.
- Traffic that equals a ceiling is no clash.
- A clash is given in whole minutes, rounded outward, and the totals that are shown are rounded up.
- Every run that sends the service anything during a clash is responsible for it. So a run doesn't
  fit where it would add to other runs' clash, but a clash that it has no part in doesn't stop it.
- A run may be dropped where it doesn't fit. A new or duplicated one goes to a fit, if there is one.
- A name that's taken gets a number, so that a sentence is never ambiguous.
- A change in another tab replaces this tab's plan, ends any drag, and clears its Undo.

## What's proved

These hold for every plan. Traffic is counted in whole units that are fine enough never to round.

| Rule | In site/src |
|-|-|
| A service gets what's aimed at it, and the stated share of what each of its callers gets. | services.stet |
| A run's traffic climbs evenly to exactly that share of its peak, holds, and falls. | run.stet |
| A minute is in a clash exactly when the service passes its ceiling at some instant of it, however brief. | instants.stet, clashes.stet |
| A run is held responsible exactly when it sends that service traffic during the clash. | clashes.stet |
| A start is among those to underline exactly when a run that's dropped there ends by morning and is in no clash. | fit.stet, drops.stet |
| A drop at such a start lands just there. Neither it nor a change of ramp, peak or hold alters another run. | drops.stet, plan.stet |
| A night with no clashes has no instant over a ceiling, and a drop at an underlined start makes no overload worse. | harms.stet |

The claims take a few short definitions as given, which are only tested: the table of ceilings and
its conversion to units, and when a run ends.

## What's only tested

No proof covers what's drawn, or the handlers. These are tested:

- That the sentences, figures, curves, red marks and underlines show what the rules worked out.
- Turning a drag, a slider or a key into a change, and gestures that are interrupted.
- That clashes come in order, that none is split in two, and the peaks that are reported.
- Names, adding and removing, Undo, saving, two tabs at once, and narrow screens.
- That the page's own style sheets use color only for a clash's marks.

The clashes are also compared with a slow floating-point model, on generated nights.

## The code

The files in the table have the rules, with no state or views. planner.stet has the state, app.stet
puts the views together, and the styles are in site/styles.

The page uses Stet's look, icons, dialog, menus, tooltips, toasts, shortcuts and extra/undo. It
leaves out three parts that might seem to fit. extra/sortable puts rows in order, and a run is
dragged to a time. extra/data_table is for records in columns, and the lanes and strips are drawings
on one axis. extra/zoomable would take over the drag, and the whole night fits on the screen.
