// The plan with its index printed below, as an SVG file that stands alone.
import markup
import text_search
import ../geometry/point { Point, point }
import ../naming/gazetteer { Gazetteer, Listing }
import ../rules/sheet
import ./drawing { Caption, Drawing }
import ./ink { Inscription, Layer }
import ./margin { paper_height, paper_left, paper_top, paper_width }
import ./widths { width_of }

const inks: Str = embed "../page/paper.css"

const most_columns = 7
const index_top = paper_top + paper_height + 14.0
const index_left = -20.0
const line_height = 15.0
const entry_size = 10.5

// The columns share this width. Each is followed by a gutter, and has its square at its end.
const index_width = 1274.0
const gutter = 34.0
const square_width = 18.0

pub fn poster(map: Drawing, town_title: Str, names: Gazetteer) -> Text {
  (listing, lines) = index_markup(names)
  height = paper_height + 20.0 + F64(lines) * line_height
  layers = map.layers.map(layer_markup)
  captions = List.filled_by(map.captions.size, i => caption_markup(map.captions[i], i))
    + List.filled_by(map.own_captions.size, i => own_caption_markup(map.own_captions[i], i))
  inscriptions = (margin.inscriptions() + [margin.title(town_title)]).map(inscription_markup)
  body: Html = """
    <title>{town_title}</title>
    <rect class="margin" x="{paper_left}" y="{paper_top}" width="{paper_width}" height="{height}"/>
    <rect class="paper" width="{sheet.width}" height="{sheet.height}"/>
    {layers}{captions}{inscriptions}{listing}
    """

  // Html has no place for a style sheet in an SVG. This part has only our own styles and numbers.
  """
    <svg xmlns="http://www.w3.org/2000/svg" class="plan" viewBox="{paper_left} {paper_top} {paper_width} {height}">
    <style><![CDATA[{inks}]]></style>
    {body.xml()}
    </svg>
    """
}

fn layer_markup(layer: Layer) -> Html {
  street = markup.attribute_text(layer.street?.name)
  """
    <path class="{layer.ink.name}" d="{layer.path}" stroke-width="{layer.width else 1.0}" data-street="{street}"/>
    """
}

fn caption_markup(caption: Caption, number: Int) -> Html {
  """
    <path id="baseline-{number}" d="{caption.path}"/>
    <text class="caption {caption.kind.name}" font-size="{caption.size}"><textPath href="#baseline-{number}" startOffset="50%">{caption.text}</textPath></text>
    """
}

fn own_caption_markup(caption: Caption, number: Int) -> Html {
  """
    <path id="own-baseline-{number}" d="{caption.path}"/>
    <text class="own_caption" font-size="{caption.size}" textLength="{caption.width()}" lengthAdjust="spacingAndGlyphs"><textPath href="#own-baseline-{number}" startOffset="50%">{caption.text}</textPath></text>
    """
}

fn inscription_markup(it: Inscription) -> Html {
  "<text class='{it.style.name}' x='{it.at.x}' y='{it.at.y}'>{it.text}</text>"
}

// The streets and then the places, and how many lines they take. There are fewer columns if a name
// needs wider ones.
fn index_markup(names: Gazetteer) -> (List<Html>, Int) {
  var widest = 0.0
  for listing in names.listings { widest = max(widest, fixed_width(listing) else 0.0) }
  columns = (index_width / (widest + square_width + gutter)).floor().to_int_clamped(1, most_columns)
  pitch = (index_width / F64(columns)).floor()

  var parts = List<Html>(), line = 0
  for (heading, listings) in [("", names.streets()), ("Places", names.places())] {
    if listings.is_empty() { continue }
    if heading != "" {
      at = point(index_left, index_top + (F64(line) + 0.8) * line_height)
      parts.push(inscription_markup(Inscription { style: :index_heading, text: heading, at }))
      line += 2
    }

    lines = listings.size.ceil_div(columns)
    for i, listing in listings {
      at = point(
        index_left + F64(i / lines) * pitch,
        index_top + F64(line + i % lines) * line_height,
      )
      parts.push(entry_markup(listing, at, pitch - gutter))
    }

    line += lines
  }

  (parts, line)
}

// The names that a town grows with all fit the narrowest column. Any other is held to this width.
fn fixed_width(listing: Listing) -> F64? {
  is_as_grown = not listing.is_own and listing.thing == :street(listing.name)
  if is_as_grown { none } else { (entry_size * width_of(listing.name)).round_to(1) }
}

fn entry_markup(listing: Listing, at: Point, column_width: F64) -> Html {
  name: Html = if fixed_width(listing) is some(width) {
    """
      <text class="entry_name{if listing.is_own { " own" } else { "" }}" x="{at.x}" y="{at.y}" textLength="{width}" lengthAdjust="spacingAndGlyphs">{listing.name}</text>
      """
  } else {
    inscription_markup(Inscription { style: :entry_name, text: listing.name, at })
  }

  square = inscription_markup(Inscription {
    style: :entry_square,
    text: listing.square.label(),
    at: at + point(column_width, 0.0),
  })

  "{name}{square}<path class='rule' d='M{at.x} {at.y + 4.0}h{column_width}'/>"
}

// A name that any system will take.
pub fn file_name(town_title: Str) -> Text {
  var plain = ""
  for letter in text_search.fold(town_title).chars {
    plain.push_char(if letter is 'a'..='z' | '0'..='9' { letter } else { ' ' })
  }

  "{"{plain} plan".words().list().join("-")}.svg"
}

expect file_name("Château / d'Eau!") == "chateau-d-eau-plan.svg" and file_name("東京") == "plan.svg"
