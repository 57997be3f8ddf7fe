// A result of one is never claimed as proof that the road is unknotted, anywhere on the page. That
// could be said in any words, so these tests list the words that the page may show instead.
import test_tabs { BrowserTab, css, wait }
import ./player { build, determinant, headline, open_page }
import ./rules/tangles {
  linked_rings_sketch, ring_sketch, twisted_ring_sketch, undecided_sketch, undone_trefoil_sketch,
}

with test_tabs

const warning =
  "A plain ring gives 1, but so do some true knots. This number can't tell them apart."

// Before you add a phrase, make sure that it's still true of Impostor's Gorge.
const allowed = """
  {warning}
  Knotted? It could go either way | Crossings with other roads don't count.
  Determinant | simple twists | simple twist | crossings | crossing | km | left
  The road as a cord | Pulling tight… | Taut. Drag to turn it. | Pull again
  A new souvenir, for the number 1! | Dismiss
  Each new number earns a badge. Tap one to revisit it.
  Souvenirs | Revisit badge | badge | Unnamed | not found yet
  The Knotted Mountain Road | Motorists here prize a properly tangled drive.
  Roads to finish | Road | Guidebook | Atlas
  Drag to lay a road. Tap a crossing to swap over and under.
  Draw | Bend | Straight | Two bends | Bridge | Tunnel | Twist | Erase | Undo | Redo | Clear
  The map | Column 7, row 4 | meadow | straight, west to east
  at / | , on] | , disabled]
  """

const ring_warning = "A 1 alone wouldn't show that it's a ring."

// A road with no crossing left may have these as well.
const ring_words: List<Text> = [
  ring_warning,
  "A plain ring",
  "Plain ring",
  "It never crosses itself.",
  "Every crossing slid out.",
]

fn other_words(tab: BrowserTab, also_allowed: [Text] = []) -> List<Text> {
  var rest = "{tab.title()} {tab.screen()}"
  for phrase in also_allowed { rest = rest.replace(phrase, " ") }
  phrases = allowed.lines().flat_map(line => line.split('|').list())
  for phrase in phrases.sorted_by(text => -text.size) { rest = rest.replace(phrase.trim(), " ") }
  rest.words()
    .list()
    .filter(word => word.bytes.any(c => c is 'a'..='z' | 'A'..='Z'))
    .map(word => "{word}")
}

const seven_crossings = ".╭╮╭╮\n╭║║║╯\n╰║║║╮\n╭║║║╯\n╰╯╰╯"
const impostor = ".....╭─╮\n...╭─═─┃╮\n..╭▞─━─║║╮\n..╰║─║─━═╯\n...╰─▚─═╯\n.....╰─╯"

test "from the closing of the road until its cord is taut, a 1 is only ever called undecided" {
  set_time_limit(120s)
  tab = open_page()
  tab.set_frame_rate(10)
  build(tab, each(undecided_sketch, impostor))
  expect determinant(tab) == "1" and tab.is_visible("A new souvenir, for the number 1!")
  for _ in 0..40 {
    expect other_words(tab) == [] and tab.is_visible(warning)
    wait(500ms)
  }

  expect tab.is_visible("Taut. Drag to turn it.")
}

test "a road that slides out is a plain ring, and the page never puts that down to its 1" {
  set_time_limit(120s)
  tab = open_page()
  tab.set_frame_rate(10)
  build(
    tab,
    each(
      ring_sketch, twisted_ring_sketch, linked_rings_sketch, undone_trefoil_sketch, seven_crossings,
    ),
  )
  expect determinant(tab) == "1" and headline(tab) == "A plain ring"
  expect tab.is_visible("A new souvenir, for the number 1!")
  for _ in 0..40 {
    expect other_words(tab, ring_words) == [] and tab.has_text(css(".explanation"), ring_warning)
    wait(500ms)
  }

  expect tab.is_visible("Taut. Drag to turn it.")
}

test "a 1 is undecided with reduced motion too" {
  tab = open_page()
  tab.set_reduced_motion(true)
  build(tab, each(undecided_sketch, impostor))
  wait(3s)
  expect tab.is_visible("Taut. Drag to turn it.") and tab.is_visible(warning)
  expect other_words(tab) == []
}

test "all that the guidebook says of a 1 is that it leaves the question open" {
  tab = open_page()
  tab.click("Guidebook")
  prose = tab.texts(css("dialog p")).join(" ")
  sentences = prose.split('.').list().map(sentence => "{sentence.trim()}")
  expect sentences.filter(text => [" 1", "unknot", " ring"].any(word => text.contains(word))) == [
    "A plain ring gives 1, so any other number means a true knot",
    "Different knots can share a number, and a 1 doesn't prove that a road is unknotted",
    "The signpost counts the crossings that are left, and with none left, the road is a plain ring",
  ]
}
