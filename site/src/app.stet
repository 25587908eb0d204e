// A page for doodling imaginary towns.
import site
import widgets/dialog
import widgets/tabs
import widgets/toasts
import widgets/tooltips
import ./page/board { Board }
import ./page/commands
import ./page/desk { Panel }
import ./page/figures { Figures }
import ./page/index_panel { IndexPanel }
import ./page/influences { Influences }
import ./page/name_box { NameBox }
import ./page/press
import ./page/settings { TownSettings }
import ./page/tools { Prompt, Tools }
import ./page/top_bar { TopBar }

const config = site.Config { base: "./", wasm: ["site/src/atlas"] }

view Page() {
  <div class="app" on.keydown={commands.use_key(event)}>
    <TopBar/>
    <main><Board/><Prompt/></main>
    <aside>
      <Figures/>
      <tabs.Tabs
        id="panels"
        aria-label="Panels"
        items={Panel.all}
        selected={desk.panel}
        on.select={desk.open(value)}
      >
        view label(panel) {
          {panel.title}
          waiting = press.gazetteer.waiting.size
          if panel == :index and waiting > 0 {
            " " <span class="badge warning">"{waiting} waiting"</span>
          }
        }
      </tabs.Tabs>
      <tabs.Panel id="panels" class="panel">
        match desk.panel {
          :design => { <Tools/> <Influences/> <TownSettings/> }
          :index => <IndexPanel/>
        }
      </tabs.Panel>
    </aside>
    <NameBox/>
    <dialog.ConfirmDialog/>
    <toasts.ToastList/>
    <tooltips.Tooltips/>
  </div>
}
