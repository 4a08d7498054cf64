// What the figures mean, and what the model leaves out.
import widgets/dialog
import widgets/shortcuts
import ./bikes
import ./stands
import ./studies
import ./units

pub view Help<T: Copy + Equal + Owned>(commands: [shortcuts.Command<T>], on.close) {
  <dialog.Dialog aria-label="How it works" on.close={on.close()}>
    <h2 tabindex="-1" autofocus>"How it works"</h2>
    <p>
      "Each bike is a set of boxes: wheels, pedals, frame, saddle, handlebars and whatever it carries. Two bikes clash only where their parts overlap at the same height, which is why high and low slots let handlebars pass."
    </p>
    <p>
      "The bikes arrive in a shuffled order, and nobody moves anyone else's. A bike takes a slot only if it can be rolled {units.metres(stands.roll_out)} straight back, and every other bike still can. A heavy bike never takes a high slot."
    </p>
    <p>
      "Then extra bikes come, until there has been one for each advertised place. They're the morning's bikes again, in the same order and under the same rules, or plain ones if there were none. A slot that one of them takes is "
      <b>"free"</b>", and one that stays empty is "<b>"lost"</b>". The "<b>"usable"</b>
      " places are those that are filled or free. An extra bike never counts as parked or turned away."
    </p>
    <p>
      "A lost slot is put down to whatever stops a plain bike there, which has {units.cm(bikes.plain.bar_width)} handlebars and no load. If that would fit, it's put down to what stops the first bike that found no slot: its handlebars, a load, the layout or its weight."
    </p>
    <p>
      "The figures at the top, the plan and the rows show one morning, which may be a lucky or an unlucky one. The chart averages mornings 1 to {studies.morning_count} in every room, so compare a refit with its bar for the room as it is. After a change, the bars give no figures until they've been tried again, which takes longer in a large room."
    </p>
    <p>
      "The chart's bars refit every row, or only the one that you pick. Either way they count the whole room. It goes back to every row if that one is removed or another plan is opened."
    </p>
    <p>
      "Real people tilt and wriggle their bikes, so they may squeeze in a few more. The walk from the aisle to the door isn't checked."
    </p>
    <h3>"Reserved rows"</h3>
    <p>
      "A row is open to all, unless its settings give it a sign that reserves it for some kinds of bike. The plan draws a dashed line around such a row. A sign goes by kind, even if another kind's bikes are identical. Removing a kind takes it off every sign, and a row with no kind left is open."
    </p>
    <p>
      "A rider first tries the rows that are reserved for their kind, then the open rows, and never any others. Extra bikes do the same. So a bike may be turned away though it would fit a slot that's reserved for other bikes."
    </p>
    <p>
      "A slot is lost to "
      <b>"reserved rows"</b>
      ", before any other cause, if a bike that found no slot could park there but for the sign. The close-up shows the first such bike, which may be an extra one."
    </p>
    <p>
      "A badly chosen sign costs places, so the chart says how many more or fewer bikes the room parks than it would with every row open. Every bar is tried with the signs in place."
    </p>
    <h3>"Own slots"</h3>
    <p>
      "A kind's settings can give it an own slot, such as A3. One of its bikes, the one that would have arrived first, is then already in that slot when each morning begins, and counts as parked. These bikes are put there in the order of the mix. Everyone else arrives and chooses as usual, and no extra bike has an own slot. The chart's mornings use own slots too."
    </p>
    <p>
      "An own slot in an open row is used even if another row is reserved for that kind. But it isn't to be had if the room has no such slot, its row is reserved only for other kinds, an earlier kind has it, the bike doesn't fit, or it's high and the bike is heavy."
    </p>
    <p>
      "The bike then arrives like any other, and its kind's entry in the mix says why. The setting goes by the slot's name and is kept through every edit and refit, so the bike is back in its own slot once that's to be had. Empty the field to clear it."
    </p>
    <h3>"Touch"</h3>
    <p>
      "Pinch the plan to zoom, and swipe to pan. To drag a row or a pillar, rest one finger on it first. A second finger puts it back."
    </p>
    <h3>"Keys"</h3>
    <p>
      "On the plan, the arrow keys move a row or a pillar, further with Shift, and Delete removes it."
    </p>
    <shortcuts.Sheet commands={commands}/>
    <footer><button class="primary" on.click={on.close()}>"Close"</button></footer>
  </dialog.Dialog>
}
