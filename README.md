# Bicycle Rack Fit Tester

This web page shows how many bikes really fit in a station's bicycle room. Racks promise more places
than they deliver, because handlebars, crates and child seats spill into the next slot. The page parks
your mix of bikes in your racks, checks that each one can be rolled out, and compares the advertised
and usable places of every row. It also finds the spacing that would park the most bikes.

## Running it

The page has no server. It's written in Stet, whose pages are experimental.

    stet run --watch    # serves it at http://127.0.0.1:8080, and needs Node 22.15 or later
    stet test           # some of the tests need Chromium
    stet prove
    stet release        # writes the site to site/dist

## An example: better racks for an old shed

1. Press **Examples**, and choose **Old shed with flat racks**. The figures at the top are 56 advertised,
   29 usable, 27 lost and 20 bikes turned away. All 27 are lost to tight spacing.
2. Scroll down to the chart. Its first bar, **Now**, shows that the room as it is parks 27 bikes. Above
   the bars, it says:

   > The best of these is 37.5 cm, high and low: 45 parked, with 49 of 58 places usable. It parks 18
   > more bikes than the room as it is.

3. Press the bar that's marked **best**, which refits both rows. The figures are now 58 advertised, 52
   usable, 6 lost and 2 turned away. Row A has 25 of 29 places usable, and row B has 27 of 29. The chart
   then says that no spacing parks more.

The bar said 49 usable and the top says 52, because the chart is an average and the top is one morning.

## Planning your own room

1. In **Room**, set the walls and add any pillars.
2. In **Racks**, add rows and drag them about the plan. Set each one's spacing, its high and low slots,
   and any kinds of bike that it's reserved for.
3. In **Bikes**, enter how many of each kind you see, what they carry, which are heavy, and whether one
   of them has a slot of its own.
4. Press a slot on the plan to see it end on, and why it's lost. **Cut at one height** shows only the
   parts at that height, and **Another morning** brings the same bikes in another order.
5. Below the plan, read each row's advertised and usable places, the bikes that were turned away, and
   the chart. Press a bar to refit the room, and **Undo** to take that back.

## What's proved, and what's only tested

These are all of the page's rules, by subject. A proved rule holds for every room and mix, and its claims
are in the files of site/src that are named with it.

No proof covers what's drawn, or that the page hands its own mix and settings to the rules, so tests read
the page back. Other tests compare generated mornings with a slow model (slow_model.tests). That lays out
its own slots and racks, parks the riders and the extra bikes itself, by the signs and own slots, and
moves each bike out in steps. Each loss is checked against what it touches first. The model shares only
the sizes of a level bike's parts, the queue of riders and where each extra bike starts to look.

### Bikes and slots

A bike *fits* a slot if it stays between the walls and touches no other bike, pillar or other row's rack,
at rest and at each millimetre of its way out, and every other bike can still roll out past it.

**Proved** (geometry.stet, shapes.stet, bikes.stet, rooms.stet, stands.stet, racks.stet, parking.stet):

- Two bikes clash exactly where a part of each is over the same floor at the same height.
- A bike has handlebars of its own width, and the loads that it was given and no others.
- Slots are evenly spaced along their row, with the rack under their front wheels, and a bike's parts are
  centred on its slot, whichever way the row faces.
- Every parked bike fits.
- A bike that's marked heavy is never in a slot that its row's pattern makes high.

**Only tested** are the measurements, which the proofs take as given, such as the length of a rack:

- A bike is 1.8 m long, and its handlebars are at the height that was entered. Its parts are upright
  boxes, whose sizes are estimates (bikes.stet), and parts that only touch don't clash.
- A high slot lifts the front wheel. Parts rise less toward the back, and the rear wheel not at all.
- A bike rolls out 1.8 m straight back, with a raised wheel held up.

### A morning

**Proved** (parking.stet, racks.stet, stands.stet, signs.stet, surveys.stet):

- Every bike in the mix is either parked in exactly one slot or listed as turned away, and there are no
  other bikes.
- A bike is only turned away if every slot that it may use is taken, is high while the bike is heavy, or
  is one that it doesn't fit.
- The reason that's given is the first of these that's true at the end of the morning: no slot is empty,
  an empty slot would take it but for a sign, it fits a high slot but is heavy, or it fits no empty slot.
- Parking the bikes and finding the free and lost slots always end, and never panic, given enough memory.

**Only tested:**

- Riders come in a shuffled order, which decides who is the first to find no slot.
- Each takes the first slot that fits, from a random start or from the first slot, and nobody moves a
  parked bike. So the result is one likely morning, and not the best possible packing.

### Usable, free and lost places

*Usable* means parked or free, which is what the room holds when as many bikes come as it advertises. The
figures at the top, the rows, the plan and the chart all count this way.

**Proved** (mixes.stet, parking.stet, surveys.stet, losses.stet):

- After the morning, extra bikes come until there has been a bike for each advertised place. One that
  takes a slot is a copy of one of the morning's bikes, or is plain if the mix is empty. No extra bike
  moves a parked one, or counts as parked.
- An empty slot is *free* if an extra bike takes it, and otherwise it's *lost*. None is free if the mix
  has a bike for each place.
- The parked and extra bikes all fit at once, with no heavy one in a high slot.
- A slot is lost to reserved rows, before any other cause, exactly when its sign is all that keeps out
  some bike that found no slot, extra or not, beside the parked and extra bikes. It's explained with the
  first such bike.
- Any other lost slot is explained with a plain bike if even that doesn't fit, and otherwise with the
  first bike that found no slot. Weight is blamed exactly when that bike would fit, and then it's heavy
  and the slot is high.
- The wall, pillar, rack or bike that a loss names is in the way. The layout is blamed, before any bike,
  exactly when a wall, pillar or rack is in the way, or when two bikes clash in slots where plain ones
  would too.
- Each advertised place is counted once, as parked, free or lost, and a lost one has one cause. A row's
  figures and causes count just the slots in that row, and the rows add up to the room. Each cause is
  listed once, with the worst first.

**Only tested:**

- The extra bikes are the morning's again, in the same order, as often as needed. The usable and lost
  figures depend on this whenever the mix has fewer bikes than places.
- An extra bike chooses as a rider does, with a random start of its own, and is never listed as turned
  away.
- Where a bike is to blame, the cause is the neighbour's handlebars or load if a plain bike doesn't fit
  the slot. Otherwise it's the handlebars or load of the first bike that found no slot.
- Of the parts, or of the walls, pillars and racks, the one that would be touched first is named. Which
  fault of the layout that counts as, and the moment and the spot that are shown, are only tested too,
  for a lost slot or an own one.

### Reserved rows

A row is open to all, or has a *sign* that reserves it for one or more kinds in the mix.

**Proved** (mixes.stet, signs.stet, parking.stet, surveys.stet, layout.stet, plans.stet):

- No bike, parked or extra, is in a row that's reserved only for other kinds. None is in an open row
  while a slot that's reserved for its kind would take it, unless it's in its own slot.
- Every kind on a sign is in the mix after a file is opened, and after every edit that the page makes. A
  file whose sign names any other kind is refused.
- Removing a kind takes it off every sign, and takes no other off. A row with no kind left is open.

**Only tested:**

- A sign goes by kind, even if another kind's bikes are identical, and follows a kind that's renamed or
  changed. A new kind is on no sign, and a new row is open.
- Among the rows that are reserved for them, and then among the open ones, riders and extra bikes choose
  as if those were the room's only slots. The plain extra bikes are of no kind, so they only use open rows.
- The plan marks a reserved row, and **Row by row** names its kinds. So does the close-up of a slot
  that's lost to its sign.

### Own slots

A kind may have an *own slot*, for a bike that stands in the same place every day. That bike is already
there when the morning begins, and counts as parked.

**Proved** (own_slots.stet, parking.stet, surveys.stet):

- If a kind has a bike in its own slot on one morning, it has one there on every morning, however the
  riders park. It's the one of that kind that would have arrived first, in the slot that the kind names.
  No kind has two, and no extra bike has an own slot.
- A kind that has bikes and an own slot either has a bike in that slot, or is given a true reason why
  not. If the reason is another bike, that one is in its own slot, and its kind is earlier in the mix.
- A kind with no bikes holds no slot, and is given no reason.

**Only tested:**

- The field takes a name such as A3, for the third slot of row A, in either case and with any spaces
  around it. Emptying the field clears it, and text that names no slot of the room is refused.
- The bikes are put in their own slots in the order of the mix. An own slot in an open row is used even
  if another row is reserved for the kind.
- An own slot bends no other rule. It isn't to be had if the room has no slot of that name, its row is
  reserved only for other kinds, an earlier kind's bike is in it, the bike doesn't fit it beside the
  earlier kinds' bikes, or it's high and the bike is heavy. The bike then arrives like any other, and its
  kind's entry in the mix gives the first of those reasons that applies.
- Everyone else arrives in the same order, and chooses in the same way, as with no own slots. The extra
  bikes are the same too, and a plan with no own slots parks as it did before there were any.
- The setting goes by the slot's name, and is kept through every edit and refit. So the bike is back as
  soon as the slot is to be had, even in a new row with that letter. The examples and a new kind have none.

### The chart

Each bar but the first is a *refit*, which gives rows another spacing and other heights. A row's *given
length* is the one that it showed just after it was added, or its slots or spacing were last set by hand.

**Proved** (studies.stet, layout.stet):

- A refit gives a row the bar's spacing, and as many slots as fit both in its given length and between
  the walls, or one if none does. That number doesn't depend on the bars that were pressed before. Every
  sign stays as it was, and so does any row that isn't refitted.
- No spacing on the chart shows more bikes parked than the one that's called best, and a tie goes to the
  most usable places. Its gain is how many more it shows than the room as it is, and is given whenever
  that's above zero.

**Only tested:**

- Each bar, including the one for the room as it is, averages mornings 1 to 5, whatever the room's size.
  The averages are rounded to whole bikes before they're compared, so the best may be a fraction of a bike
  behind another.
- Every bar is tried with the signs and own slots in place. If its racks don't offer a bike's own slot,
  that bike arrives like any other for that bar.
- While any row is reserved, the chart says how many more or fewer bikes the room as it is parks than it
  would with every row open, by the same rounded averages.
- Once a bar is pressed, the room as it is has the figures that the bar showed. So after any change the
  bars fade, and give no figures until they've been tried again. They can still be pressed.
- The bars refit every row, or just one that you pick, and either way they count the whole room. The pick
  isn't saved or undone. It goes back to every row if that row is removed, another plan is opened or
  another tab saves. It's kept if a file is refused or is the plan that's already open, and through Undo
  and Redo for as long as there's a row with its letter.
- A refit, a turn or a wall that's moved in doesn't change a row's given length.
- A refitted row's heights and its place on the floor can depend on earlier bars. A "High, low" row
  that's refitted all low comes back as "Low, high".

### Edits, saving and files

**Proved** (layout.stet, studies.stet, plans.stet), where "every edit" relies on Stet's experimental model
of pages:

- Rows and pillars are between the walls after a plan is opened, and stay there through every edit and
  refit that the page makes.
- Adding a pillar to a room that has fewer than 24 always adds one, on no part of another, and moves
  nothing else.
- Reading a file changes none of its bikes or settings. It changes the room only if something in that is
  outside the walls.

**Only tested:**

- An edit does what was asked, and doesn't panic. A row gives up slots if it's too long for the walls, and
  a new pillar starts near the middle.
- The plan is saved in the browser, and its changes can be undone until the page is reloaded or another
  tab changes it. Signs, own slots and given lengths are all part of the plan.
- A download holds the whole plan, and all of a file that's opened takes the place of the open plan.
- An older plan opens with every row open and no own slots, and a row's given length is then its slots
  times its spacing.
- The first visit's example, saving and Undo leave a plan between its walls, with no stray kind on a sign.
  That's checked after every event of the page's tests, and an example's signs whenever it's opened.

### Presses and gestures

All of these are **only tested**, and touch only as Chromium emulates it.

- Scrolling, panning and zooming never change the plan.
- A tap or a sideways drag sets a slider. A touch on one that turns into a scroll, or is interrupted,
  leaves the plan as it was.
- On the plan, a swipe pans and a pinch zooms, wherever the fingers land. One finger that rests on a row
  or a pillar drags it, and it goes back if a second finger lands anywhere.
- What's typed in a field counts before the next press, by mouse or finger, as if Enter had come in
  between. The press goes to the control that it began on, unless the entry removes or disables that.
- A finger's scroll, pan or pinch leaves the entry waiting in its field. So does its drag of a slider,
  which shows nothing of either until it lifts.

## Limits

A room is 4 to 40 m each way, with up to 16 rows, 24 pillars, and 10 kinds of up to 999 bikes each. A row
may have as many slots as fit between the walls, which is at most 133, at 30 cm in 40 m. These limits, and
that no two rows or kinds share an id, are checked at run time, and a file that breaks one is refused. In
the largest room, dragging is jerky, and the chart takes about ten seconds while the page goes on answering.

- The walk to a door isn't checked, so a row that's shut in by another from wall to wall still counts as
  usable.
- Tilting and wriggling a bike aren't modelled, and there are no cargo bikes or two-tier racks.
- Racks may overlap each other or a pillar. They only lose the slots whose bikes hit something, so a room
  that can't be built may still show usable places.
- Facing rows have no rule of their own. Where an aisle is too short for both, whichever bike comes first
  keeps its slot.
- The browser keeps one plan. Opening a file or an example replaces it in every tab, and after a reload
  the old one is gone unless it was downloaded.
- A removed pillar's refused entry shows in the next pillar's field, though the plan is right.
- A very slow swipe from a row or a pillar counts as a rest, and drags it.
- A bar may take a bike's own slot away, and only its kind's entry says so.
- A row that's turned and turned back doesn't regain the slots that it gave up.
- The page isn't designed for print or high contrast.

## Stet's parts

The page uses the starter's look, data_table, zoomable, sortable's dragging, undo, uploads, icons, and
the combobox, dialog, menus, shortcuts, tabs, toasts and tooltips widgets. It leaves out panes, since
the settings have one good width and move below the plan on a phone, and sortable's lists, since rows
are placed on a floor and not put in order. An own slot is a plain field and not a combobox, since a name
is a few characters that are read off the close-up, and a list of up to 2128 would add nothing. Stet has
no part for charts, so the bars are plain markup.
