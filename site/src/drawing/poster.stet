// The plan with its index printed below, as an SVG file that stands alone.
import markup
import text_search
import ../geometry/point { point }
import ../rules/index { Entry }
import ../rules/sheet
import ./drawing { Caption, Drawing }
import ./ink { Layer, Lettering }
import ./margin { paper_height, paper_left, paper_top, paper_width }

const inks: Str = embed "../page/paper.css"

const index_columns = 7
const index_top = paper_top + paper_height + 14.0
const column_pitch = 182.0
const column_width = 148.0
const line_height = 15.0

pub fn poster(map: Drawing, town_name: Str, entries: [Entry]) -> Text {
  lines = entries.size.ceil_div(index_columns)
  height = paper_height + 20.0 + F64(lines) * line_height
  layers = map.layers.map(layer_markup)
  captions = List.filled_by(map.captions.size, i => caption_markup(map.captions[i], i))
  lettering = (margin.lettering() + [margin.title(town_name)]).map(lettering_markup)
  listing = List.filled_by(entries.size, i => entry_markup(entries[i], i / lines, i % lines))
  body: Html = """
    <title>{town_name}</title>
    <rect class="margin" x="{paper_left}" y="{paper_top}" width="{paper_width}" height="{height}"/>
    <rect class="paper" width="{sheet.width}" height="{sheet.height}"/>
    {layers}{captions}{lettering}{listing}
    """

  // Html has no place for a style sheet in an SVG. This part has only our own styles and numbers.
  """
    <svg xmlns="http://www.w3.org/2000/svg" class="plan" viewBox="{paper_left} {paper_top} {paper_width} {height}">
    <style><![CDATA[{inks}]]></style>
    {body.xml()}
    </svg>
    """
}

fn layer_markup(layer: Layer) -> Html {
  street = markup.attribute_text(layer.street?.name)
  """
    <path class="{layer.ink.name}" d="{layer.path}" stroke-width="{layer.width else 1.0}" data-street="{street}"/>
    """
}

fn caption_markup(caption: Caption, number: Int) -> Html {
  """
    <path id="baseline-{number}" d="{caption.path}"/>
    <text class="caption {caption.kind.name}" font-size="{caption.size}"><textPath href="#baseline-{number}" startOffset="50%">{caption.text}</textPath></text>
    """
}

fn lettering_markup(it: Lettering) -> Html {
  "<text class='{it.style.name}' x='{it.at.x}' y='{it.at.y}'>{it.text}</text>"
}

fn entry_markup(entry: Entry, column: Int, line: Int) -> Html {
  at = point(F64(column) * column_pitch - 20.0, index_top + F64(line) * line_height)
  name = lettering_markup(Lettering { style: :entry_name, text: entry.name, at })
  square = lettering_markup(Lettering {
    style: :entry_square,
    text: entry.square.label(),
    at: at + point(column_width, 0.0),
  })

  "{name}{square}<path class='rule' d='M{at.x} {at.y + 4.0}h{column_width}'/>"
}

// A name that any system will take.
pub fn file_name(town_name: Str) -> Text {
  var plain = ""
  for letter in text_search.fold(town_name).chars {
    plain.push_char(if letter is 'a'..='z' | '0'..='9' { letter } else { ' ' })
  }

  "{"{plain} plan".words().list().join("-")}.svg"
}

expect file_name("Château / d'Eau!") == "chateau-d-eau-plan.svg" and file_name("東京") == "plan.svg"
