# Bicycle Rack Fit Tester

A planner for a station's bicycle room. It parks a mix of bikes in your racks, checks that each one
can be rolled out, and counts the advertised places that are lost to handlebars, crates, child
seats and weight. It's a web page with no server, written in Stet, whose pages are experimental.

    stet run --watch    # serves it at http://127.0.0.1:8080, and needs Node 22.15 or later
    stet test           # some of the tests need Chromium
    stet prove
    stet release        # writes the site to site/dist

## What it leaves out

- **The walk to a door isn't checked.** Only a bike's first 1.8 m is, so a row that's shut in by
  another from wall to wall still counts as usable.
- **Racks may overlap each other or a pillar.** They only lose the slots whose bikes hit something, so
  a room that can't be built may still show usable places.
- **The browser keeps one plan.** Opening a file or an example replaces it in every tab, and after a
  reload the old one is gone unless it was downloaded.
- **Facing rows have no rule of their own.** Where an aisle is too short for both, whichever bike
  comes first keeps its slot.
- A removed pillar's refused entry shows in the next pillar's field, though the plan is right.
- A very slow swipe from a row or a pillar counts as a rest, and drags it.
- A bar may take a bike's own slot away, and only its kind's entry says so.
- A row that's turned and turned back doesn't regain the slots that it gave up.
- The page isn't designed for print or high contrast.

## Using it

- **Racks:** add rows, drag them about the plan, and set their spacing, their high and low slots, and
  the kinds of bike that they're reserved for.
- **Bikes:** enter how many of each kind you see, what they carry, which are heavy, and whether one
  of them has a slot of its own.
- **Room:** set the walls and add pillars. A new one starts near the middle, clear of the others.
- **Scrolling, panning and zooming never change the plan.** A tap or a sideways drag sets a slider, and a
  touch on one that turns into a scroll, or is interrupted, leaves the plan as it was.
- On the plan, a swipe pans and a pinch zooms, wherever the fingers land. One finger that rests on a row
  or a pillar drags it, and it goes back if a second finger lands anywhere.
- **What's typed in a field counts before the next press,** by mouse or finger, as if Enter had come in
  between. The press goes to the control that it began on, unless the entry removes or disables that. A
  finger's scroll, pan or pinch leaves the entry waiting in its field. So does its drag of a slider, which
  shows nothing of either until it lifts.
- Press a slot to see it end on, and why it's lost. **Cut at one height** shows only the parts at
  that height, and **Another morning** brings the same bikes in another order.
- Below the plan are each row's advertised and usable places, the bikes that were turned away, and a
  chart of what other spacings would do. Press a bar to refit the room.
- The figures are one morning's. The chart averages mornings 1 to 5, has a bar for the room as it is over
  the same ones, and says how many more bikes the best spacing parks than that.
- Once a bar is pressed, the room as it is has the figures that the bar showed. So after any change the
  bars fade, and give no figures until they've been tried again. They can still be pressed.
- The chart refits every row, or just one that you pick. Either way its bars count the whole room. The
  choice isn't saved or undone, and goes back to every row if that row is removed or another plan is
  opened.

The plan is saved in the browser, and can be downloaded and opened again. Changes to it can be undone
until the page is reloaded or another tab changes it.

## Reserved rows

A row is open to all, or has a sign that reserves it for one or more kinds in the mix. The plan marks
such a row, and **Row by row** names its kinds.

- **A sign goes by kind,** even if another kind's bikes are identical, and follows a kind that's renamed
  or changed. Removing a kind takes it off every sign, and a row with no kind left is open. A new kind
  is on no sign, and a new row is open.
- **Signs are part of the plan,** so they're saved, downloaded and undone with it, and a refit keeps
  them. An older plan opens with every row open. A file whose sign names a kind that isn't in its mix is
  refused.
- **A rider** who isn't already in their own slot tries the rows that are reserved for their kind, then
  the open rows, and never any others. In each of the two groups they choose as if those were the room's
  only slots. Extra bikes do the same.
- **A bike that's turned away** is said to fit a slot that's reserved for other bikes if, at the end of
  the morning, an empty slot would take it but for the sign.
- **A slot is lost to reserved rows,** before any other cause, if a bike that found no slot, extra or
  not, could park there but for the sign, beside the parked and extra bikes. The close-up shows the first
  such bike, and says whom the row is for.
- **What the signs are worth:** while any row is reserved, the chart says how many more or fewer bikes
  the room as it is parks than it would with every row open, by the rounded averages of the chart's
  mornings. Every bar is tried with the signs in place.

## Own slots

A kind may have an own slot, for a bike that stands in the same place every day. Its field takes a
slot's name, such as A3, in either case and with any spaces around it. Emptying the field clears it, and
text that names no slot of the room is refused.

- **One bike of the kind,** the one that would have arrived first, is already there when the morning
  begins, and counts as parked. These bikes are put there in the order of the mix. One that begins a
  morning in its own slot is there on every morning of that plan.
- **The chart's mornings** use own slots too. A bar's racks may not offer the same slots, and then the
  bike arrives like any other for that bar.
- **Everyone else** arrives in the same order, and chooses in the same way, as with no own slots. The
  extra bikes are the same too, and none has an own slot.
- **An own slot in an open row** is used even if another row is reserved for the kind.
- **An own slot bends no other rule.** It isn't to be had if the room has no slot of that name, its row
  is reserved only for other kinds, an earlier kind's bike is in it, the bike doesn't fit it beside the
  earlier kinds' bikes, or it's high and the bike is heavy. The bike then arrives like any other, and its
  kind's entry in the mix gives the first of those reasons that applies.
- **A kind with no bikes** holds no slot, and its entry has no remark.
- **The setting goes by the slot's name,** and is kept through every edit and refit, so the bike is back
  as soon as the slot is to be had, even in a new row with that letter. It's saved, downloaded and undone
  with the plan. Older plans, the examples and a new kind have none.

## The rules

These are proved for every room and mix. A bike *fits* a slot if it stays between the walls and
touches no other bike, pillar or other row's rack, at rest and at each millimetre of its way out, and
every other bike can still roll out past it.

| Rule | Where, in site/src |
|-|-|
| Two bikes clash exactly where a part of each is over the same floor at the same height. | geometry.stet, shapes.stet |
| A bike has handlebars of its own width, and the loads that it was given and no others. | bikes.stet |
| Every bike in the mix is either parked in exactly one slot or listed as turned away, and there are no other bikes. | parking.stet |
| A bike that's marked heavy is never in a slot that its row's pattern makes high. | rooms.stet, racks.stet, parking.stet |
| Slots are evenly spaced along their row, with the rack under their front wheels, and a bike's parts are centred on its slot, whichever way the row faces. | rooms.stet, stands.stet |
| Every parked bike fits. | racks.stet, stands.stet |
| No bike, parked or extra, is in a row that's reserved only for other kinds. None is in an open row while a slot that's reserved for its kind would take it, unless it's in its own slot. | mixes.stet, signs.stet, parking.stet, surveys.stet |
| If a kind has a bike in its own slot on one morning, it has one there on every morning, however the riders park. It's the one of that kind that would have arrived first, in the slot that the kind names. No kind has two, and no extra bike has an own slot. | own_slots.stet, parking.stet, surveys.stet |
| A kind that has bikes and an own slot either has a bike in that slot, or is given a true reason why not. If the reason is another bike, that one is in its own slot, and its kind is earlier in the mix. | own_slots.stet, parking.stet |
| A bike is only turned away if every slot that it may use is taken, is high while the bike is heavy, or is one that it doesn't fit. | stands.stet, racks.stet, signs.stet, parking.stet |
| The reason for turning a bike away is the first of these that's true at the end of the morning: no slot is empty, only a sign keeps it out of one, it fits a high slot but is heavy, or it fits no empty slot. | parking.stet |
| Extra bikes come until there has been a bike for each advertised place. One that takes a slot is a copy of one of the morning's bikes, or is plain if the mix is empty. No extra bike moves a parked one, or counts as parked. | mixes.stet, parking.stet, surveys.stet |
| An empty slot is free if an extra bike takes it, and otherwise it's lost. None is free if the mix has a bike for each place. | surveys.stet |
| The parked and extra bikes all fit at once, with no heavy one in a high slot. | surveys.stet |
| A slot is lost to reserved rows exactly when its sign is all that keeps out some bike that found no slot, and it's explained with the first such bike. | parking.stet, losses.stet, surveys.stet |
| Any other lost slot is explained with a plain bike if even that doesn't fit, and otherwise with the first bike that found no slot. Weight is blamed exactly when that bike would fit, and then it's heavy and the slot is high. | losses.stet, surveys.stet |
| The wall, pillar, rack or bike that a loss names is in the way. The layout is blamed exactly when a wall, pillar or rack is in the way, or when two bikes clash in slots where plain ones would too. | losses.stet |
| Each advertised place is counted once, as parked, free or lost. A row's figures and causes count just the slots in that row, and the rows add up to the room. Each cause is listed once, with the worst first. | surveys.stet |
| Parking the bikes and finding the free and lost slots always end, and never panic, given enough memory. | parking.stet, surveys.stet |
| Rows and pillars are between the walls after a plan is opened, and stay there through every edit and refit that the page makes. | layout.stet, studies.stet, plans.stet |
| Adding a pillar to a room that has fewer than 24 always adds one, on no part of another, and moves nothing else. | layout.stet |
| Every kind on a sign is in the mix after a file is opened, and after every edit that the page makes. Removing a kind takes it off every sign, and takes no other off. | layout.stet, plans.stet |
| A refit gives a row the bar's spacing, and as many slots as fit both in the length that it was given and between the walls, or one if none does. That number doesn't depend on the bars that were pressed before. Every sign stays as it was, and so do the other rows if just one is picked. | studies.stet, layout.stet |
| Reading a file changes none of its bikes or settings. It changes the room only if something in that is outside the walls. | plans.stet |
| No spacing on the chart shows more bikes parked than the one that's called best. Its gain is how many more it shows than the room as it is, and is given whenever that's above zero. | studies.stet |

The proofs stop at these, which are only tested:

- **The measurements:** that the handlebars are at the height that was entered, a bike's other parts,
  the size of each, how far it rises in a high slot, and the lengths of a rack and of the way out. The
  proofs take these as given.
- **Which of the slots that fit** a rider or an extra bike takes, among the reserved or the open ones,
  and the order in which they take their turns, which decides who is the first to find no slot.
- **Which extra bikes come:** they're the morning's bikes again, in the same order, repeated as often as
  needed. The usable and lost figures depend on this whenever the mix has fewer bikes than places.
- **The rest of an own slot:** that a name such as A3 means the third slot of row A, that edits keep the
  setting, that the other riders keep their order, which reason is given if several are true, and that
  a plan with no own slots parks as it did before there were any.
- **The details of a clash,** for a lost slot or an own one: which load or fault of the layout is blamed,
  and the parts, the moment and the spot that are shown.
- **The rest of a refit:** the row's heights and its place on the floor. These can depend on earlier
  bars. A "High, low" row that's refitted all low comes back as "Low, high".
- **The rest of a file:** that a download holds the whole plan, and that all of a file that's read takes
  the place of the open plan.
- **Edits:** that one does what was asked and doesn't panic, and which of them give a row a new
  length. That the first visit's example, saving and Undo leave a plan between its walls, with no stray
  kind on a sign, is checked after every event of the page's tests. An example's signs are checked
  whenever it's opened.
- **The page:** that it hands its own mix and settings to the rules, the chart's averages, what the
  signs are worth, which row is picked, saving, and all that's drawn. The proof about the page's
  edits relies on Stet's experimental model of pages.
- **Presses and gestures:** that a pressed bar gives its figures, that scrolling, panning and zooming
  change nothing, and that typing and then pressing is the same as with Enter in between. Touch is only
  tested as Chromium emulates it.

Generated mornings are also compared with a slow model (slow_model.tests), which lays out its own
slots and racks, parks the riders and the extra bikes itself, by the signs and own slots, and moves each
bike out in steps. Each loss is checked against what it touches first. It shares only the sizes of a
level bike's parts, the queue of riders and where each extra bike starts to look.

The limits below, and that no two rows or kinds of bike share an id, are checked at run time. A file
that breaks one is refused.

## What was decided where the brief is silent

- **A bike** is 1.8 m long and is made of upright boxes, whose sizes are estimates (bikes.stet).
  Parts that only touch don't clash. There are no cargo bikes or two-tier racks.
- **A high slot** lifts the front wheel. Parts rise less toward the back, and the rear wheel not at all.
- **Rolling out** is 1.8 m straight back, with a raised wheel held up. A bike may not take a slot if
  it would trap another. Tilting, wriggling and the walk to the door aren't modelled.
- **Riders** take the first slot that fits, from a random start or from the first slot, and nobody
  moves a parked bike. So the result is one likely morning, and not the best possible packing.
- **Usable** means parked or free, which is what the room holds when as many bikes come as it
  advertises. The headline, the rows, the plan and the chart all count this way. An extra bike chooses
  as a rider does, with a random start of its own, and is never listed as turned away.
- **The plain extra bikes** that come for an empty mix are of no kind, so they only use open rows.
- **A loss** has one cause, which is reserved rows if that applies. Otherwise, if a plain bike doesn't
  fit the slot, that's the neighbour's handlebars or load. If it does, it's the handlebars or load of
  the first bike that found no slot, or its weight if nothing else stops it. The layout is blamed
  before any of those, if the bike would hit a wall, a pillar or a rack, or if plain bikes in both
  slots would clash too. Of the parts, or of the walls, pillars and racks, the one that would be
  touched first is named.
- **The best spacing** is the one that parks the most bikes, on average over mornings 1 to 5,
  whatever the room's size. The averages are rounded to whole bikes first, and a tie goes to the most
  usable places. So the best may be a fraction of a bike behind another. Its gain over the room as it
  is goes by the rounded figures too.
- **The chart's picked row** also goes back to every row when another tab saves, since that may have
  opened another plan. It's kept if a file is refused or is the plan that's already open, and through
  Undo and Redo for as long as there's a row with its letter.
- **A row** stays between the walls, and gives up slots if it's too long for them.
- **A row's length,** which a refit fills, is the one that it showed just after it was added or its
  slots or spacing were last set by hand. A refit, a turn or a wall that's moved in doesn't change
  that, and it's saved with the plan. In an older plan, it's the row's slots times its spacing.
- **Limits:** a room of 4 to 40 m each way, 16 rows, 24 pillars, and 10 kinds of up to 999 bikes.
  A row may have as many slots as fit between the walls, which is at most 133, at 30 cm in 40 m. In a
  room that large, dragging is jerky, and the chart takes about ten seconds, while the page goes on
  answering.

## Stet's parts

The page uses the starter's look, data_table, zoomable, sortable's dragging, undo, uploads, icons, and
the combobox, dialog, menus, shortcuts, tabs, toasts and tooltips widgets. It leaves out panes, since
the settings have one good width and move below the plan on a phone, and sortable's lists, since rows
are placed on a floor and not put in order. An own slot is a plain field and not a combobox, since a name
is a few characters that are read off the close-up, and a list of up to 2128 would add nothing. Stet has
no part for charts, so the bars are plain markup.
