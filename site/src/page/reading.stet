// What the page says of the lot, the park or the street that's pointed at.
import ../atlas { Atlas }
import ../finding { Finding, find }
import ../geometry/point { Point }
import ../naming/giving { can_be_named }
import ../naming/things { Thing }
import ../parks/choices { Wish }
import ./hand
import ./name_box
import ./park_tool
import ./press
import ./studio

// Where the mouse or the probe is resting, or where a finger last touched.
var pointed_at: Point? = none

// Where the probe is, while it's in use.
var probed_at: Point? = none

pub live pointed: Finding? = if press.printed is some(town)
    and @pointed_at is some(at)
    and hand.tool is none | some(:name | :park)
    and name_box.being_named is none {
  find(town, at)
} else {
  none
}

pub fn point_at(at: Point?) { @pointed_at = at }

pub fn probe_at(at: Point?) {
  @pointed_at = at
  @probed_at = at
}

pub view Reading() {
  if @pointed is some(it) {
    <p class="finding">
      <b>{it.title}</b><span>{it.detail}</span>
      if press.printed is some(town) and @probed_at is some(at) and @pointed_at == at {
        <KeyHint town={town} thing={it.thing} at={at}/>
      }
    </p>
  }
}

// What Enter and P would do to the thing at the probe. A key that would be refused is left out.
view KeyHint(town: Atlas, thing: Thing, at: Point) {
  is_nameable = can_be_named(studio.design.own_names(), town.gazetteer, town.townscape(), thing, at)
  offers = [
    if is_nameable { "Enter names it" } else { none },
    park_tool.wish_at(at).map(offer),
  ].filter_map(it => it)

  if not offers.is_empty() { <small>{offers.join(", ")}</small> }
}

table offer(wish: Wish) -> Str {
  :park   => "P makes a park"
  :houses => "P builds on it"
}
