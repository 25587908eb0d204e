// A page for doodling imaginary towns.
import site
import widgets/tabs
import widgets/tooltips
import ./page/board { Board }
import ./page/desk { Panel }
import ./page/figures { Figures }
import ./page/index_panel { IndexPanel }
import ./page/settings { TownSettings }
import ./page/top_bar { TopBar }

const config = site.Config { base: "./", wasm: ["site/src/atlas"] }

view Page() {
  <div class="app">
    <TopBar/>
    <main><Board/></main>
    <aside>
      <Figures/>
      <tabs.Tabs
        id="panels"
        aria-label="Panels"
        items={Panel.all}
        selected={desk.panel}
        on.select={desk.open(value)}
      >
        view label(panel) { {panel.title} }
      </tabs.Tabs>
      <tabs.Panel id="panels" class="panel">
        match desk.panel {
          :design => <TownSettings/>
          :index => <IndexPanel/>
        }
      </tabs.Panel>
    </aside>
    <tooltips.Tooltips/>
  </div>
}
