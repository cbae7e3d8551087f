// What the engineer should know about the plan, beyond its targets.
import ../state/pins
import ../state/planner
import ./listings
import ./wording

pub view BrokenPins() {
  for index, broken in planner.broken_pins key index {
    <div class="alert warning notice" role="alert">
      <span>{wording.broken_pin(planner.site.project, broken)}</span>
      <button class="small" on.click={pins.remove(broken.pin)}>"Remove this pin"</button>
    </div>
  }
}

pub view Cautions(index: Size) {
  live cautions = listings.cautions(planner.site.project, index, planner.reviews.get(index) else [])

  if not @cautions.is_empty() {
    <ul class="alert warning cautions">
      for caution in @cautions { <li>{caution}</li> }
    </ul>
  }
}
