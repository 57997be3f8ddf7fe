// A card for each of the knots that can be named.
import icons { Icon }
import widgets/dialog
import ../layouts { Layout }
import ../rules/finds { Find }
import ../rules/knot_table { Knot }
import ../rules/pictures { exercise }
import ../state/country
import ../state/hand
import ../state/saved_finds
import ./picture { Picture }

pub view Atlas() {
  var is_open = false

  <button id="atlas" on.click={@is_open = true}><Icon name={icons.layout_grid}/>"Atlas"</button>
  if @is_open {
    <dialog.Dialog class="atlas" aria-label="The atlas of knots" on.close={@is_open = false}>
      <header class="row">
        <h2>"The atlas of knots"</h2>
        <b class="tally end">"{saved_finds.found.finds.size} of {Knot.all.size}"</b>
        <button class="ghost icon" aria-label="Close" on.click={@is_open = false}>
          <Icon name={icons.x}/>
        </button>
      </header>
      <ul>
        for knot in Knot.all { <Card knot={knot} on.choose={@is_open = false}/> }
      </ul>
    </dialog.Dialog>
  }
}

view Card(knot: Knot, on.choose) {
  <li class="knot" class.found={saved_finds.found.has(knot)}>
    <Picture knot={knot}/>
    <Facts knot={knot}/>
    if saved_finds.found.get(knot) is some(find) {
      <p class="state"><Icon name={icons.circle_check}/>"Found"</p>
      <button
        aria-label="Revisit the {knot.title}"
        on.click={
          revisit(find)
          on.choose()
        }
      >
        "Revisit"
      </button>
    } else {
      <p class="state">"Not found yet"</p>
      <button
        aria-label="Try it: the {knot.title}"
        on.click={
          try_tying(knot)
          on.choose()
        }
      >
        "Try it"
      </button>
    }
  </li>
}

pub view Goal() {
  knot = country.goal else return

  <section id="goal" class="goal" aria-label="Your goal">
    <Picture knot={knot}/>
    <div>
      <p class="state">"Your goal"</p>
      <Facts knot={knot}/>
      <p class="advice">"Close the gap, then swap crossings to match."</p>
    </div>
    <button class="ghost icon" aria-label="Dismiss the goal" on.click={dismiss()}>
      <Icon name={icons.x}/>
    </button>
  </section>
}

// The button that had the focus is about to go.
fn dismiss() {
  country.dismiss_goal()
  Window.focus("atlas")
}

view Facts(knot: Knot) {
  <h3>{knot.heading()}</h3>
  <p class="facts">"{knot.crossings} crossings"<br/>"Determinant {knot.determinant}"</p>
}

fn try_tying(knot: Knot) {
  hand.pick(:draw)
  country.start_from(exercise(knot), aim: knot)

  // On a sideways phone, this would scroll the tools away.
  if Layout.room_to_scroll.applies() { Window.scroll_into_view("goal") }
}

fn revisit(find: Find) {
  country.revisit(find.sketch, roads => roads.first_where(road => road.knot() == find.knot))
}
