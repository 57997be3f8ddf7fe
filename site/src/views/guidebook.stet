// The help, and the mathematics behind the number.
import icons { Icon }
import widgets/dialog
import widgets/shortcuts
import ./keys

pub view Guidebook() {
  var is_open = false

  <button on.click={@is_open = true}><Icon name={icons.book_open}/>"Guidebook"</button>
  if @is_open {
    <dialog.Dialog
      class="guidebook"
      aria-label="The motorist's guidebook"
      on.close={@is_open = false}
    >
      <header class="row">
        <h2>"The motorist's guidebook"</h2>
        <button class="ghost icon end" aria-label="Close" on.click={@is_open = false}>
          <Icon name={icons.x}/>
        </button>
      </header>
      <Building/>
      <Mathematics/>
      <Naming/>
      <Keys/>
    </dialog.Dialog>
  }
}

view Building() {
  <h3>"Building"</h3>
  <p>
    "Drag across the fields to lay a road, or place it a piece at a time. Let it cross itself, and "
    "bring it back to its start. If you close it in one stroke, its crossings are woven over and "
    "under for you. With Draw, tap a crossing to swap which strand is on top."
  </p>
  <p>
    "You can cross a road on any slant, and the new road shifts by a field or so to fit. A crossing "
    "needs a straight piece nearby, with room on both sides. Where there's none, the new road "
    "breaks off and leaves the other whole. To reroute a road, drag along it and turn off."
  </p>
}

view Mathematics() {
  <h3>"The determinant"</h3>
  <p>
    "The underpasses cut a closed road into stretches. Each crossing gives a row of whole numbers: "
    "2 for the stretch on top, and −1 for each of the two that end beneath it. Strike out one row "
    "and one column, take the determinant of what's left, and drop its sign."
  </p>
  <p>
    "Twisting or sliding the road never changes that number, so roads with different numbers are "
    "different knots. A plain ring gives 1, so any other number means a true knot."
  </p>
  <p>
    "It doesn't work the other way round. Different knots can share a number, and "
    <strong>"a 1 doesn't prove that a road is unknotted."</strong>
    " Finish Impostor's Gorge to see for yourself."
  </p>
}

view Naming() {
  <h3>"Slack and names"</h3>
  <p>
    "Two things are slack. In a simple twist, the road comes straight back to a crossing. In an "
    "overlap, it passes over two crossings in a row, and elsewhere under the same two in a row. "
    "Sliding these out never changes the knot, and can uncover more. The signpost counts the "
    "crossings that are left, and with none left, the road is a plain ring."
  </p>
  <p>
    "Only seventeen knots can be drawn with seven crossings or fewer, if mirror images count as "
    "one. Some share a number, as the granny and the reef do. They're told apart by the Jones "
    "polynomial, which comes from opening each crossing into two bends, in both ways, and counting "
    "the loops. It's different for each of the seventeen. With more than seven crossings left, a "
    "road goes unnamed."
  </p>
}

view Keys() {
  <h3>"Keys"</h3>
  <p>
    "On the map, the arrows move a cursor, Enter taps, and Shift with an arrow drags to the next "
    "field. Escape abandons a drag. Tab goes on to the cord in the sky, which the arrows turn."
  </p>
  <p>
    "A run of Shift+arrow presses is woven like one stroke, even if you pause, and lays the road "
    "that a drag would. An arrow without Shift ends the run, and so does picking a tool, reloading "
    "or any other change to the map."
  </p>
  <shortcuts.Sheet class="keys" commands={keys.commands}/>
}
