// Shows a drawing on its sheet of paper.
import ../drawing/drawing { Drawing }
import ../drawing/ink { Inscription }
import ../drawing/margin { paper_height, paper_left, paper_top, paper_width }

pub view Paper(drawing: Drawing, town_title: Str) {
  <g class="plan">
    <rect class="paper" x={paper_left} y={paper_top} width={paper_width} height={paper_height}/>
    for i, layer in drawing.layers key i {
      <path
        class="{layer.ink.name}"
        d={layer.path}
        stroke-width={layer.width}
        data-street={layer.street?.name}
      />
    }
    for i, caption in drawing.captions key i {
      <path id="baseline-{i}" d={caption.path}/>
      <text class="caption {caption.kind.name}" font-size={caption.size}>
        <textPath href="#baseline-{i}" startOffset="50%">{caption.text}</textPath>
      </text>
    }
    <g class="own-names">
      for i, caption in drawing.own_captions key i {
        <path id="own-baseline-{i}" d={caption.path}/>
        <text
          class="own_caption"
          font-size={caption.size}
          textLength={caption.width()}
          lengthAdjust="spacingAndGlyphs"
        >
          <textPath href="#own-baseline-{i}" startOffset="50%">{caption.text}</textPath>
        </text>
      }
    </g>
    for i, it in margin.inscriptions() key i { <Inscribed inscription={it}/> }
    <Inscribed inscription={margin.title(town_title)}/>
  </g>
}

view Inscribed(inscription: Inscription) {
  <text class="{inscription.style.name}" x={inscription.at.x} y={inscription.at.y}>
    {inscription.text}
  </text>
}
