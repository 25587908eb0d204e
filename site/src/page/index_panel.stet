// The index of streets. Choosing one picks it out on the plan.
import text_search
import ../rules/index { Entry }
import ./board
import ./desk
import ./press

pub view IndexPanel() {
  var query = ""
  live entries: List<Entry> = press.printed?.index else []
  live matches = @entries.filter(entry => text_search.contains(entry.name, @query.trim()))

  <section class="stack">
    <input
      type="search"
      aria-label="Find a street"
      placeholder="Find a street"
      value={edit @query}
    />
    if @entries.is_empty() {
      <p class="muted">"There are no streets yet. Place a grid or a circle to grow some."</p>
    } else if @matches.is_empty() {
      <p class="muted">"No street here has “{@query.trim()}” in its name."</p>
    }
    <ul class="index">
      for entry in @matches key entry.name {
        <li>
          <button class="plain" aria-pressed={desk.street == entry.name} on.click={choose(entry)}>
            <span class="name">{entry.name}</span>
            <span class="square">{entry.square.label()}</span>
          </button>
        </li>
      }
    </ul>
  </section>
}

// Choosing the same street again goes back to the whole plan.
fn choose(entry: Entry) {
  if desk.street == entry.name {
    desk.look_up(none)
    board.show_all()
  } else {
    desk.look_up(entry.name)
    board.show_square(entry.square)
  }
}
