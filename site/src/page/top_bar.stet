// The page's title, and what can be done to the whole town.
import icons { Icon }
import widgets/menus
import ../design { Design }
import ../samples { Sample, surprise }
import ./commands
import ./earlier_towns
import ./sharing
import ./studio

pub view TopBar() {
  <header class="top-bar">
    <h1>"Streets Around a Roundabout"</h1>
    <div class="actions">
      <button
        class="ghost icon"
        aria-label="Undo"
        data-tip="Undo"
        disabled={not studio.can_undo}
        on.click={commands.run(:undo)}
      >
        <Icon name={icons.undo_2}/>
      </button>
      <button
        class="ghost icon"
        aria-label="Redo"
        data-tip="Redo"
        disabled={not studio.can_redo}
        on.click={commands.run(:redo)}
      >
        <Icon name={icons.redo_2}/>
      </button>
      <NewTownMenu/>
      <ShareMenu/>
      <button
        class="primary"
        data-tip="Grow another town from the same markers"
        on.click={commands.run(:regrow)}
      >
        <Icon name={icons.sprout}/>"Regrow"
      </button>
    </div>
  </header>
}

view NewTownMenu() {
  <menus.Menu class="ghost" aria-label="New town">
    view label() {
      <Icon name={icons.map}/><span class="wide-only">"New town"</span>
    }
    <menus.MenuItem on.click={earlier_towns.open_from_menu(Design { seed: studio.new_seed() })}>
      "Blank sheet"
    </menus.MenuItem>
    <menus.MenuItem on.click={earlier_towns.open_from_menu(surprise(studio.new_seed()))}>
      "Surprise me"
    </menus.MenuItem>
    <hr/>
    for sample in Sample.all {
      <menus.MenuItem on.click={earlier_towns.open_from_menu(sample.design())}>
        {sample.title}
      </menus.MenuItem>
    }
    if not earlier_towns.listed.is_empty() { <hr/><EarlierTowns/> }
  </menus.Menu>
}

view EarlierTowns() {
  <menus.Submenu>
    view label() { "Earlier towns" }
    for i, town in earlier_towns.listed key i {
      title = earlier_towns.titles[i]
      <div class="earlier-town" role="none">
        <menus.MenuItem on.click={earlier_towns.open_from_menu(town)}>{title}</menus.MenuItem>
        <menus.MenuItem
          aria-label="Delete {title}"
          on.click={earlier_towns.ask_to_delete(town, title)}
          on.keydown={
            if event.key is "Delete" | "Backspace" {
              menus.close_menu()
              earlier_towns.ask_to_delete(town, title)
            }
          }
        >
          <Icon name={icons.trash_2}/>
        </menus.MenuItem>
      </div>
    }
  </menus.Submenu>
}

view ShareMenu() {
  <menus.Menu class="ghost" aria-label="Share">
    view label() {
      <Icon name={icons.share}/><span class="wide-only">"Share"</span>
    }
    <menus.MenuItem on.click={sharing.download()}>"Download the plan and index"</menus.MenuItem>
    <menus.MenuItem on.click={sharing.copy_link()}>"Copy a link to this town"</menus.MenuItem>
  </menus.Menu>
}
