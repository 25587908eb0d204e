// Shows a drawing.
import ../drawing/drawing { Drawing }

pub view Paper(drawing: Drawing) {
  <g class="plan">
    <rect class="paper" x="-30" y="-30" width="1260" height="960"/>
    for i, layer in drawing.layers key i {
      <path class="{layer.ink.name}" d={layer.path} stroke-width={layer.width}/>
    }
  </g>
}
