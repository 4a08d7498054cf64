# Bicycle Rack Fit Tester

A planner for a station's bicycle room. It parks a mix of bikes in your racks, checks that each one
can be rolled out, and counts the advertised places that are lost to handlebars, crates and child
seats. It's a web page with no server, written in Stet, whose pages are experimental.

    stet run --watch    # serves it at http://127.0.0.1:8080, and needs Node 22.15 or later
    stet test           # some of the tests need Chromium
    stet prove
    stet release        # writes the site to site/dist

## Using it

- **Racks:** add rows, drag them about the plan, and set their spacing and their high and low slots.
- **Bikes:** enter how many of each kind you see, what they carry, and which are heavy.
- **Room:** set the walls and add pillars.
- Press a slot to see it end on, and why it's lost. **Cut at one height** shows only the parts at
  that height, and **Another morning** brings the same bikes in another order.
- Below the plan are each row's advertised and usable places, the bikes that were turned away, and a
  chart of what other spacings would do. Press a bar to refit the room.

The plan is saved in the browser, and can be downloaded and opened again. Changes to it can be undone
until the page is reloaded or another tab changes it.

## The rules

These are proved for the code that parks the bikes, whenever it returns an answer.

| Rule | Where, in site/src |
|-|-|
| Two bikes clash exactly where a part of each is over the same floor at the same height. | geometry.stet, shapes.stet |
| Every bike in the mix is either parked in exactly one slot or listed as turned away, and there are no other bikes. | parking.stet |
| A bike that's marked heavy is never in a raised slot. | racks.stet, parking.stet |
| A parked bike touches no other bike, pillar or other row's rack and stays between the walls, at rest and at each millimetre of its way out. | racks.stet, stands.stet |
| A bike is only turned away if every slot is taken, is raised while the bike is heavy, or has something in the bike's path or puts it in another's. | racks.stet, parking.stet |
| Each advertised place is counted once, as parked, free or lost. | surveys.stet |

The rest is only tested:

- The size of each part, where the parts, slots, pillars and racks are in the room, and which slots
  are raised. The proofs take these as given.
- That a bike's path is no larger than the space it really passes through.
- Whether an empty slot is free or lost. Generated rooms are compared with a slow model, which moves
  each bike out in steps but shares the parts' sizes and positions.
- What a loss is blamed on, the split by row, the chart, saving, and all that the page draws.

## What was decided where the brief is silent

- **A bike** is 1.8 m long and is made of upright boxes, whose sizes are estimates (bikes.stet).
  Parts that only touch don't clash. There are no cargo bikes or two-tier racks.
- **A high slot** lifts the front wheel. Parts rise less toward the back, and the rear wheel not at all.
- **Rolling out** is 1.8 m straight back, with a raised wheel held up. A bike may not take a slot if
  it would trap another. Tilting, wriggling and the walk to the door aren't modelled.
- **Riders** take the first slot that fits, from a random start or from the first slot, and nobody
  moves a parked bike. So the result is one likely morning, and not the best possible packing.
- **Usable** means parked or free. Each empty slot is tried in turn with a plain bike, which stays
  there if it fits, so two slots that exclude each other count once. A free high slot is usable even
  if heavy bikes were turned away, and the list of those says so.
- **A loss** has one cause. The layout is blamed if plain bikes would lose the slot too.
- **The best spacing** is the one that parks the most bikes, on average over five mornings, or two in
  a room of over 400 slots.
- **A row** stays between the walls, and gives up slots if it's too long for them. Rows may overlap,
  and then lose places.
- **Limits:** a room of 4 to 40 m each way, 16 rows of 60 slots, 24 pillars, and 10 kinds of up to
  999 bikes. In a room that large, dragging is jerky.

## Stet's parts

The page uses the starter's look, data_table, zoomable, sortable's dragging, undo, uploads, icons,
and the dialog, menus, shortcuts, tabs, toasts and tooltips widgets. It leaves out panes, since the
settings have one good width and move below the plan on a phone, and sortable's lists, since rows
are placed on a floor and not put in order. Stet has no part for charts, so the bars are plain markup.
