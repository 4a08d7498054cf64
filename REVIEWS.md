# Reviews

## 2027-01-09, after own slots (9d4d0af)

One small bug. I found no wrong figure, panic or slow case, and no loss of a plan beyond the limit that
README.md gives.

### What I tried

All of it was on the built page, in Chromium.

- The ticket's cases for own slots, odd slot and kind names, and Undo from a half-typed field.
- Over 40 random rooms with signs and own slots, and about 1,900 random edits. After each edit, a
  separate model checked that every parked bike fits and rolls out, that nobody is turned away while a
  slot would take them, the own slots, the number of remarks and the headline figures. Undoing
  everything gave the first plan back, and loading the last one again gave the same results.
- Files that are cut short, doubled, nested, empty or past a limit (refused), and ones with a byte order
  mark or an unknown field (opened). Replacing a plan and getting it back by Undo or a download. Two tabs.
- Rooms of 1,470 to 2,112 slots, with up to 9,990 bikes and aisles that are too short. Each loaded in
  under a second, and its chart took at most 5 s.

### Bugs

1. **A press is lost when it brings up an own slot's remark** (minor; its author had suspected it).
   - **Input:** in the station example, go to Bikes and open E-bike. Type `A2` in Own slot and, without
     Enter, click "In slot order" or the Parent's bike entry. On a phone, tap that entry.
   - **Right answer:** the slot is set and the press counts too. It does with `A1`, which gets no
     remark, and the page's tests ask the same of a press that leaves a refused entry.
   - **What it did:** the slot was set and the remark appeared, but the press did nothing. Riders still
     park anywhere, and Parent's bike stays shut. A second press works.

### For the owner to decide

1. **The best bar may take a bike's own slot away, and the chart doesn't say so.** Take the ticket's case
   3, with Staff heavy and in A2. The chart advises 37.5 cm, high and low, for 3 more bikes. Pressing it
   makes A2 high, and Staff ends up in A5. Only the Bikes tab mentions it. Should the chart warn?
2. **Trying an all-low bar forgets which slots were the high ones.** In the station, give E-bike C2 and
   press 37.5 cm, high and low: it keeps C2. Press 60 cm, all low, and then the first bar again: row C has
   gone from "High, low" to "Low, high", and E-bike is too heavy for C2. Undo restores it. Should a row
   remember its heights, as it does its length?
3. **Pressing a slot to read its name leaves the Bikes tab** for Racks, so the Own slot field goes just
   when it's wanted.

The limits that README.md lists, and that the owner has already accepted, still bite as it says:

- A row that's shut in from wall to wall counts in full (20 of 20 usable).
- A rack through a pillar can lose nothing (5 of 5), and two that overlap by 20 cm show 9 of 10.
- Across an aisle that's 10 cm too short, in slot order, one row gets 8 of 8 and the other 0 of 8.
- After an example is opened, a reload or one edit in another tab puts the old plan out of Undo's reach.

## 2027-01-09, a second look at the same code (d7b9571)

Five bugs, of which only the first gives a wrong answer. I found no panic and no lost plan.

### What I tried

All of it was on the built page, in Chromium, and touch was emulated. I didn't repeat the last review's
checks of the parking rules.

- Following the chart's advice until it stopped, in about 40 plans of 300 to 480 slots.
- Pinching, panning and scrolling on a phone. Drags that leave the window, use the right button, or meet
  Undo or the help halfway. Double clicks, sliders by keyboard, and a press or a drag straight after typing.
- Odd numbers in the fields, adding and removing pillars, and opening one file twice.
- Storage that's full or blocked (the page says so), printing, dark mode and high contrast.

### Bugs

1. **Near 400 slots, the chart's advice can go round in a circle.** It's rare, and I saw it only with
   these rows and this mix. In at least six other plans, the best bar's figures changed once it was pressed.
   - **Input:** open Empty room, and make it 17 m wide and 40 m deep. Add a row, set it to 45 cm and then
     36 slots, and press Add row nine more times. Make each count four times as large (216, 112, 48, 56,
     20, 20, 12, 16). Press the best bar, wait for the chart, and repeat.
   - **Right answer:** the room parks what the bar promised, and then no spacing parks more. Two racks
     can't each beat the other, and the page's test "the gain that the chart promises is what pressing its
     best bar gives" asks as much of a small room.
   - **What it did:** it advised 37.5 cm, high and low, for 366 parked, which then showed as 364. Next it
     advised 40 cm for 370, "6 more bikes", which then showed as 365. Then it advised 37.5 cm again, for
     "1 more bike", and so on. README.md gives five mornings, or two over 400 slots, but not that this
     can reverse the advice.
2. **A pinch that starts on a row doesn't zoom, and may move the row.**
   - **Input:** in the station, on a phone, put two fingers on row B and spread them. Do it again, but
     rest them for 0.3 s first.
   - **Right answer:** the plan zooms and the room stays as it is, as both pinches do on bare floor. The
     bikes are what one would zoom in on, and a slot is about 5 pixels wide there.
   - **What it did:** the first pinch did nothing, even with only one of the fingers on the row. The
     second moved row B from 0.5 m to the left wall and saved that, so 102 usable became 103. After
     zooming with the buttons, a swipe that starts on a row doesn't pan either.
3. **A press is lost after typing in other fields too** (minor; like the last review's bug, with no own slot).
   - **Input:** in the station, in a window of 1400 by 900, type `8` in Room's Depth and, without Enter,
     click Next slot. Or scroll to the chart, type `999` for Town bike, and click the 50 cm, all low bar.
   - **Right answer:** the entry and the press both count, as they do with a depth of `9` or a count of `100`.
   - **What it did:** the entry was taken, the button moved from under the pointer, and the press did nothing.
4. **A new pillar can be hidden exactly under another** (minor).
   - **Input:** in the station, go to Room. Press Add pillar, remove pillar 1, and press Add pillar.
   - **Right answer:** two pillars side by side, as the test "pillars never start on top of each other" has it.
   - **What it did:** both are at 8.8 m and 4.1 m, so the second press seems to add nothing to the plan.
5. **A removed pillar's refused entry passes to the next pillar** (minor).
   - **Input:** in the station, add two pillars. Enter `99` as pillar 2's distance from the top wall, which
     is refused, and remove pillar 2.
   - **Right answer:** the pillar that's now number 2 shows its own 4.1 m, since nothing was typed for it.
   - **What it did:** it shows 99 and "Enter 0 to 9 m." The saved plan is right.

### For the owner to decide

1. **On a phone, a scroll that starts on a slider changes the plan.** In the station, one such swipe over
   Spacing took row A from 40 slots at 37.5 cm to 27 at 72.5 cm, and saved it. Chromium moves any slider
   like that, but these span the screen. Should a touch that turns into a scroll be dropped?
2. **Turning a row and turning it back costs slots, without a word.** Press Right and then Down for the
   station's row A, and it has 25 slots where it had 40. Taking its Spacing slider to the end and back with
   the keys leaves 22. README.md allows this, and Undo restores them. Should the page say so?
3. **The chart has no bars in print or in high contrast,** only their numbers, and nor do the rows. In
   print, the station's row D also covers the heading of Turned away. Is the page meant to be printed?
