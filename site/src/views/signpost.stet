// What's known about the featured road.
import ../rules/road { Road }
import ../rules/verdict { judge }
import ../state/country

pub view Signpost() {
  <section class="signpost" aria-label="Your road">
    <div role="status">
      if country.featured is some(road) { <Findings road={road}/> } else { <Unfinished/> }
    </div>
    if country.roads.size > 1 { <RoadChoice/> }
  </section>
}

view Unfinished() {
  <div class="reading">
    <Roundel number="?"/>
    <div>
      <h2>"No loop yet"</h2>
      <p class="explanation">
        if country.land.is_empty() {
          "Drag a road that crosses itself, and bring it back to where it began."
        } else {
          "Join the striped barriers, and the road will be pulled tight."
        }
      </p>
    </div>
  </div>
}

view Findings(road: Road) {
  live determinant = road.determinant()

  (crossings, twists) = (road.crossing_count(), road.twist_count())
  verdict = judge(@determinant, road.passes_left())

  <div class="reading">
    <Roundel number={@determinant.with_commas()}/>
    <div>
      <h2>{verdict.headline()}</h2><p class="explanation">{verdict.explanation(crossings)}</p>
    </div>
  </div>
  <ul class="figures">
    <li>"{road.steps.size} km"</li>
    <li>{crossings.with_noun("crossing", "crossings")}</li>
    <li>{twists.with_noun("simple twist", "simple twists")}</li>
    <li>"{road.left_count()} left"</li>
  </ul>
  if road.crosses_another() {
    <p class="aside">"Crossings with other roads don't count."</p>
  }
}

view Roundel(number: Str) {
  <div class="roundel">
    <span>"Determinant"</span>
    <strong class="determinant" class.long={number.size > 3} key={number}>{number}</strong>
  </div>
}

view RoadChoice() {
  <div class="choice" role="group" aria-label="Closed roads">
    for i, road in country.roads key i {
      <button
        class="small"
        aria-pressed={country.featured == road}
        on.click={country.feature(road)}
      >
        "Road {i + 1}"
      </button>
    }
  </div>
}
