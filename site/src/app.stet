// A page for doodling imaginary towns.
import site
import widgets/tooltips
import ./page/board { Board }
import ./page/figures { Figures }
import ./page/settings { TownSettings }
import ./page/top_bar { TopBar }

const config = site.Config { base: "./", wasm: ["site/src/atlas"] }

view Page() {
  <div class="app">
    <TopBar/>
    <main><Board/></main>
    <aside>
      <Figures/>
      <div class="panel"><TownSettings/></div>
    </aside>
    <tooltips.Tooltips/>
  </div>
}
