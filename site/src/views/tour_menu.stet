// The menu of ready-made roads.
import icons { Icon }
import widgets/menus
import ../rules/tours { Tour }
import ../state/country
import ../state/hand

pub view TourMenu() {
  <menus.Menu>
    view label() { <Icon name={icons.map}/>"Roads to finish" }
    for tour in Tour.all {
      <menus.MenuItem aria-label={tour.title} aria-description={tour.blurb} on.click={open(tour)}>
        <span><b>{tour.title}</b><br/><small class="muted">{tour.blurb}</small></span>
      </menus.MenuItem>
    }
  </menus.Menu>
}

fn open(tour: Tour) {
  hand.pick(:draw)
  country.start_from(tour.map())
}
