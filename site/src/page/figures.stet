import ./press

// How much of everything the town has.
pub view Figures() {
  town = press.printed else return

  <dl class="figures">
    <Figure label="Streets" count={town.index.size}/>
    <Figure label="Lots" count={town.blocks.sum(block => block.lots().size)}/>
    <Figure label="Parks" count={town.blocks.count(block => block.is_park())}/>
    <Figure label="Bridges" count={town.bridges.size}/>
  </dl>
}

view Figure(label: Str, count: Int) {
  <div><dt>{label}</dt><dd>{count.with_commas()}</dd></div>
}
