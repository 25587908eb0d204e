// Keeps the plan up to date with the design. The growing is done in a worker.
import tasks
import worker
import ../atlas { Atlas, atlas_of }
import ../design { Design }
import ../naming/gazetteer { Gazetteer }
import ../naming/own_names { key_of }
import ./studio

pub var printed: Atlas? = none
pub var has_failed = false
var last_grown: Design? = none

// If the town couldn't be grown, all the person's names are waiting.
pub live gazetteer: Gazetteer = @printed?.gazetteer else Gazetteer {
  waiting: @last_grown.map(it => it.own_names().texts().sorted_by(text => key_of(text))) else [],
}

pub live printed_seed = @last_grown?.seed else 0

live wanted = studio.design.bearing_on(:plan)
pub live is_behind = @last_grown != @wanted

// A choice or a name that isn't drawn yet doesn't count, since it moves no street.
pub live are_streets_behind = @last_grown?.bearing_on(:streets) != @wanted.bearing_on(:streets)

// While this stays the same, so does every street, park and lot that's printed.
pub live source_of_blocks: Design? = @last_grown?.bearing_on(:blocks)

// A town that's under way is finished even if the design has moved on, so that the plan follows a
// drag as fast as it can.
task keep_up {
  loop {
    await until @is_behind
    design = @wanted
    @printed = await print(design)
    @has_failed = @printed is none
    @last_grown = design
  }
}

// If one design can't be grown, the page says so, and is still there to grow the next.
fn print(design: Design) -> Atlas? {
  await tasks.isolated(() => await worker.run(() => atlas_of(design))) catch _ { none }
}
