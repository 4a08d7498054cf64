# Reviews

## 2027-01-09, after own slots (9d4d0af)

One small bug. I found no wrong figure, panic or slow case, and no loss of a plan beyond the limit that
README.md gives.

### What I tried

All of it was on the built page, in Chromium.

- The ticket's cases for own slots, odd slot and kind names, and Undo from a half-typed field.
- Over 40 random rooms with signs and own slots, and about 1,900 random edits. After each edit, a
  separate model checked that every parked bike fits and rolls out, that nobody is turned away while a
  slot would take them, the own slots, the number of remarks and the headline figures. Undoing
  everything gave the first plan back, and loading the last one again gave the same results.
- Files that are cut short, doubled, nested, empty or past a limit (refused), and ones with a byte order
  mark or an unknown field (opened). Replacing a plan and getting it back by Undo or a download. Two tabs.
- Rooms of 1,470 to 2,112 slots, with up to 9,990 bikes and aisles that are too short. Each loaded in
  under a second, and its chart took at most 5 s.

### Bugs

1. **A press is lost when it brings up an own slot's remark** (minor; its author had suspected it).
   - **Input:** in the station example, go to Bikes and open E-bike. Type `A2` in Own slot and, without
     Enter, click "In slot order" or the Parent's bike entry. On a phone, tap that entry.
   - **Right answer:** the slot is set and the press counts too. It does with `A1`, which gets no
     remark, and the page's tests ask the same of a press that leaves a refused entry.
   - **What it did:** the slot was set and the remark appeared, but the press did nothing. Riders still
     park anywhere, and Parent's bike stays shut. A second press works.

### For the owner to decide

1. **The best bar may take a bike's own slot away, and the chart doesn't say so.** Take the ticket's case
   3, with Staff heavy and in A2. The chart advises 37.5 cm, high and low, for 3 more bikes. Pressing it
   makes A2 high, and Staff ends up in A5. Only the Bikes tab mentions it. Should the chart warn?
2. **Trying an all-low bar forgets which slots were the high ones.** In the station, give E-bike C2 and
   press 37.5 cm, high and low: it keeps C2. Press 60 cm, all low, and then the first bar again: row C has
   gone from "High, low" to "Low, high", and E-bike is too heavy for C2. Undo restores it. Should a row
   remember its heights, as it does its length?
3. **Pressing a slot to read its name leaves the Bikes tab** for Racks, so the Own slot field goes just
   when it's wanted.

The limits that README.md lists, and that the owner has already accepted, still bite as it says:

- A row that's shut in from wall to wall counts in full (20 of 20 usable).
- A rack through a pillar can lose nothing (5 of 5), and two that overlap by 20 cm show 9 of 10.
- Across an aisle that's 10 cm too short, in slot order, one row gets 8 of 8 and the other 0 of 8.
- After an example is opened, a reload or one edit in another tab puts the old plan out of Undo's reach.
