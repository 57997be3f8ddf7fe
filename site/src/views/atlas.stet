// A card for each of the knots that can be named.
import icons { Icon }
import widgets/dialog
import ../rules/board { Board }
import ../rules/finds { Find }
import ../rules/knot_table { Knot }
import ../state/country
import ../state/logbook
import ./picture { Picture }

pub view Atlas() {
  var is_open = false

  <button on.click={@is_open = true}><Icon name={icons.layout_grid}/>"Atlas"</button>
  if @is_open {
    <dialog.Dialog class="atlas" aria-label="The atlas of knots" on.close={@is_open = false}>
      <header class="row">
        <h2>"The atlas of knots"</h2>
        <b class="tally end">"{logbook.found.finds.size} of {Knot.all.size}"</b>
        <button class="ghost icon" aria-label="Close" on.click={@is_open = false}>
          <Icon name={icons.x}/>
        </button>
      </header>
      <ul>
        for knot in Knot.all { <Card knot={knot} on.choose={@is_open = false}/> }
      </ul>
    </dialog.Dialog>
  }
}

view Card(knot: Knot, on.choose) {
  <li class="knot" class.found={logbook.found.has(knot)}>
    <Picture knot={knot}/>
    <Facts knot={knot}/>
    if logbook.found.get(knot) is some(find) {
      <p class="state"><Icon name={icons.circle_check}/>"Found"</p>
      <button
        aria-label="Revisit the {knot.title}"
        on.click={
          revisit(find)
          on.choose()
        }
      >
        "Revisit"
      </button>
    } else {
      <p class="state">"Not found yet"</p>
    }
  </li>
}

view Facts(knot: Knot) {
  <h3>{knot.title}</h3>
  <p class="facts">"{knot.crossings} crossings"<br/>"Determinant {knot.determinant}"</p>
}

fn revisit(find: Find) {
  // A find from a damaged save may have no map.
  if Board.from_sketch(find.sketch) is some(land) and not land.is_empty() {
    country.build(_ => land)
  }

  if country.roads.first_where(road => road.knot() == find.knot) is some(road) {
    country.feature(road)
  }
}
