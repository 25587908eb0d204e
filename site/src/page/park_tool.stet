// Turning a block into a park, or building on one.
import widgets/toasts
import ../atlas { Atlas }
import ../finding
import ../geometry/point { Point }
import ../parks/choices { Choices, Wish, most_choices }
import ../parks/layout { Layout }
import ../parks/toggling { Refusal, toggling }
import ../rules/sheet { Spot }
import ./press
import ./studio

fn toggled(town: Atlas, at: Point) -> Choices {
  blocks = town.blocks_as_made()
  toggling(studio.design, Layout(town.roads, blocks), Spot.near(at))
}

// What using the tool here would ask for, or none if it would be refused.
pub fn wish_at(at: Point) -> Wish? {
  if press.are_streets_behind { return none }

  choices = toggled(try press.printed, at) catch _ { return none }
  choices.choices.last()?.wish
}

pub fn use_at(at: Point) {
  if press.are_streets_behind {
    toasts.show("The town is still growing. Try again once it's drawn.")
    return
  }

  town = press.printed else return toasts.show("This town couldn't be grown, so it has no blocks.")
  choices = toggled(town, at) catch e {
    toasts.show(reason(e))
    return
  }

  studio.change(studio.design.with_choices(choices))
}

fn reason(refusal: Refusal) -> Text {
  match refusal {
    :paved => "That's a street. Choose a lot or a park."
    :no_block => "There's no lot or park there."
    :unfit(why) => "That park is {finding.explanation(why)}."
    :too_many =>
      "A town can have {most_choices} choices of park or houses. Clear them to make more."
  }
}

pub view YourChoices() {
  count = studio.design.choices().size

  <div class="choices">
    <p role="status">"Parks and houses: {count.with_noun("choice", "choices")}"</p>
    <button
      class="small"
      disabled={count == 0}
      on.click={studio.change(studio.design.with_choices(Choices {}))}
    >
      "Clear choices"
    </button>
  </div>
}
