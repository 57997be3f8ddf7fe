import widgets/toasts
import ./views/tour_menu { TourMenu }
import ./rules/finds { Finds }
import ./rules/souvenirs { Collection }
import ./state/country
import ./state/saved_badges
import ./state/saved_finds
import ./views/atlas { Atlas, Goal }
import ./views/badges { Souvenirs }
import ./views/flight { Flight }
import ./views/guidebook { Guidebook }
import ./views/keys
import ./views/land { Land }
import ./views/signpost { Signpost }
import ./views/sky { Sky }
import ./views/toolbox { Hint, Toolbox }

// Whatever the player does, a souvenir is only announced once the collection has taken it as new.
claim before saved_badges.announce(badge) { Collection.award(badge: badge) returned true }

// The same goes for the knots in the atlas.
claim before saved_finds.announce(added) { Finds.add returned added }

view Page() {
  <main class="light" on.keydown={keys.press_anywhere(event)}>
    <Toolbox/>
    <div class="stage">
      <Sky/>
      <Land/>
      <Hint/>
      if country.featured is some(road) {
        <Flight road={road}/>
      } else {
        <p class="invitation">"Close the loop,"<br/>"and see what knot you've built."</p>
      }
    </div>
    <div class="panel">
      <header>
        <h1>"The Knotted Mountain Road"</h1>
        <p class="muted">"Motorists here prize a properly tangled drive."</p>
      </header>
      <Signpost/>
      <Goal/>
      <div class="row"><TourMenu/><div class="row books"><Guidebook/><Atlas/></div></div>
      <Souvenirs/>
    </div>
    <toasts.ToastList/>
  </main>
}
