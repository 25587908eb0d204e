// The index of streets and places. Choosing one picks it out on the plan.
import icons { Icon }
import text_search
import ../naming/gazetteer { Gazetteer, Listing }
import ../naming/own_names { tidied }
import ./desk
import ./name_box
import ./press
import ./viewport

pub view IndexPanel() {
  var query = ""
  live sought = tidied(@query)
  live all = press.gazetteer
  live found = Gazetteer {
    listings: @all.listings.filter(it => text_search.contains(it.name, @sought)),
    waiting: @all.waiting.filter(it => text_search.contains(it, @sought)),
  }

  // The focus comes here if its row goes.
  <section class="stack" tabindex="-1">
    <input
      type="search"
      aria-label="Find a street"
      placeholder="Find a street"
      value={edit @query}
    />
    if @all.listings.is_empty() {
      <p class="muted">"There are no streets yet. Place a grid or a circle to grow some."</p>
    } else if @found == Gazetteer {} {
      <p class="muted">"No street here has “{@sought}” in its name."</p>
    }
    if not @found.waiting.is_empty() { <Waiting names={@found.waiting}/> }
    <Listings listings={@found.streets()}/>
    if not @found.places().is_empty() {
      <h2>"Places"</h2>
      <Listings listings={@found.places()}/>
    }
  </section>
}

view Waiting(names: [Text]) {
  <div class="waiting stack">
    <h2>"Not on the plan"</h2>
    <p class="muted">"Each comes back when it can. To move one, type it on something else."</p>
    <ul>
      for name in names {
        <li>
          <span>{name}</span>
          <button
            class="ghost icon small"
            aria-label="Remove {name}"
            on.click={name_box.remove_name(name)}
          >
            <Icon name={icons.trash_2}/>
          </button>
        </li>
      }
    </ul>
  </div>
}

view Listings(listings: [Listing]) {
  <ul class="index">
    for listing in listings key listing.name {
      is_chosen = desk.entry == listing.name
      <li class.own={listing.is_own}>
        <button
          id={if is_chosen { "chosen-entry" } else { none }}
          class="plain"
          aria-pressed={is_chosen}
          on.click={choose(listing)}
        >
          <span class="name">{listing.name}</span>
          if listing.is_own { <span class="sr-only">"(yours)"</span> }
          <span class="square">{listing.square.label()}</span>
        </button>
        if is_chosen {
          <button
            class="ghost icon rename"
            aria-label="Rename {listing.name}"
            data-tip="Name it"
            on.click={name_box.open_for(listing.thing)}
          >
            <Icon name={icons.pencil}/>
          </button>
        }
      </li>
    }
  </ul>
}

// Choosing the same one again goes back to the whole plan.
fn choose(listing: Listing) {
  if desk.entry == listing.name {
    desk.look_up(none)
    viewport.show_all()
  } else {
    desk.look_up(listing.name)
    viewport.show_square(listing.square)
  }
}
