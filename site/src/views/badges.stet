// The souvenirs, which look like the enamel badges on an old car's grille.
import ../rules/captions { caption, winning_road }
import ../rules/souvenirs { Badge }
import ../state/country
import ../state/saved_badges

const badges_in_row = 4

const outlines: List<Literal> = [
  "M50 4L90 14V52C90 75 70 89 50 97C30 89 10 75 10 52V14Z",
  "M50 4A46 46 0 0 1 50 96A46 46 0 0 1 50 4Z",
  "M50 3L92 26V74L50 97L8 74V26Z",
  "M10 44A40 40 0 0 1 90 44V88L50 96L10 88Z",
  "M30 5H70L94 30V70L70 95H30L6 70V30Z",
]

const enamels: List<Literal> = [
  "#56707f", "#b8402c", "#23608f", "#2c6e4c", "#7a3f7d", "#b5651a", "#17707a",
]

pub view Souvenirs() {
  held = saved_badges.collection.badges

  // The empty places fill out the last row, and there are at least two rows.
  places = max(2, held.size / badges_in_row + 1) * badges_in_row

  <section aria-labelledby="souvenirs">
    <h2 id="souvenirs">
      "Souvenirs " <small class="tally">{held.size.with_noun("badge", "badges")}</small>
    </h2>
    <p class="muted">
      "Each new number earns a badge."
      if not held.is_empty() { " Tap one to revisit it." }
    </p>
    <ul>
      for badge in held.sorted_by(each_badge => each_badge.determinant) {
        <li><Souvenir badge={badge}/></li>
      }
      for number in saved_badges.collection.wanted(places - held.size) {
        <li><EmptyPlace number={number}/></li>
      }
    </ul>
  </section>
}

view Souvenir(badge: Badge) {
  live words = caption(badge).words()

  <button
    class="plain"
    aria-label="Revisit badge {badge.determinant}, {@words}"
    on.click={revisit(badge)}
  >
    <Enamel number={badge.determinant}/>
    <span class="knot-name">{@words}</span>
  </button>
}

fn revisit(badge: Badge) {
  country.revisit(badge.sketch, roads => winning_road(roads, badge))
}

// The odd numbers take the choices in turn.
fn pick(choices: [Literal], number: Int) -> Literal {
  choices[(number / 2).floor_mod(choices.size)]
}

view Enamel(number: Int) {
  digits = number.with_commas()

  <svg class="enamel" viewBox="0 0 100 100" aria-hidden="true">
    <path class="rim" d={pick(outlines, number)} fill={pick(enamels, number)}/>
    <circle class="sun" cx="65" cy="27" r="6"/>
    <path class="peaks" d="M22 47L43 19L55 36L62 30L78 47Z"/>
    <path d="M35 47L43 33L46 38L49 36L58 47Z" fill={pick(enamels, number)}/>
    <text x="50" y="66" font-size={min(30, 124 / digits.size)}>{digits}</text>
  </svg>
}

view EmptyPlace(number: Int) {
  <svg class="wanted" viewBox="0 0 100 100" role="img" aria-label="{number}, not found yet">
    <path d={pick(outlines, number)}/>
    <text x="50" y="51" font-size="26">"{number}"</text>
  </svg>
}
