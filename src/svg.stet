// SVG shapes, measured in millimeters. Their classes are in style.html.
import markup
import unicode
import ./paper { Page }

pub type Place = (F64, F64)
pub type Anchor = start | middle | end

const style: Html = embed "style.html"

// Only a sheet with lower wires has these classes.
pub const lower_wires_style: Html = embed "lower_wires.html"

fn mm(length: F64) -> Text { length.to_fixed(2) }

fn coordinates(places: [Place]) -> Text { places.map(((x, y)) => "{mm(x)},{mm(y)}").join(" ") }

pub fn line(class: Str, places: [Place]) -> Html {
  "<polyline class='{class}' points='{coordinates(places)}'/>\n"
}

pub fn area(class: Str, places: [Place]) -> Html {
  "<polygon class='{class}' points='{coordinates(places)}'/>\n"
}

pub fn box(class: Str, corner: Place, width: F64, height: F64) -> Html {
  (x, y) = corner
  "<rect class='{class}' x='{mm(x)}' y='{mm(y)}' width='{mm(width)}' height='{mm(height)}'/>\n"
}

pub fn dot(class: Str, center: Place, radius: F64) -> Html {
  "<circle class='{class}' cx='{mm(center.0)}' cy='{mm(center.1)}' r='{mm(radius)}'/>\n"
}

pub fn text(class: Str, place: Place, size: F64, words: Str, anchor: Anchor = :start) -> Html {
  (x, y) = place
  """
    <text class='{class}' x='{mm(x)}' y='{mm(y)}' font-size='{mm(size)}' text-anchor='{anchor.name}'>{words}</text>

    """
}

pub fn group(class: Str, shapes: [Html]) -> Html { "<g class='{class}'>\n{shapes}</g>\n" }

// The viewer chooses the font, so this is an estimate that errs on the wide side. Any letter beyond
// ASCII gets at least the room of a bold Щ or Љ.
pub fn text_width(words: Str, size: F64) -> F64 {
  var ems = 0.0
  for char in words.chars {
    ems += match char {
      ' ' | '.' | ',' | ':' | 'i' | 'l' => 0.35
      'M' | 'W' | 'm' | 'w' | '@' | '%' => 1.0
      'a'..='z' | '0'..='9' => 0.6
      _ if char > '~' and unicode.char_width(char) == 1 => 1.1
      else => 0.78 * F64(unicode.char_width(char))
    }
  }

  ems * size
}

// Without this, a browser prints on its own paper, and shrinks the sheet to fit its margins. An
// Html literal takes no values in a style, but these are just two whole numbers.
fn print_style(page: Page) -> Html {
  markup.any_html("<style>@page \{ size: {page.width}mm {page.height}mm; margin: 0 }</style>\n")
}

// The view box is the page in the sheet's own millimeters, so it shrinks all the shapes together.
pub fn document(title: Str, page: Page, shapes: [Html]) -> Text {
  (across, down) = (mm(F64(page.width)), mm(F64(page.height)))
  width = F64(page.width * page.reduction) / 100.0
  height = F64(page.height * page.reduction) / 100.0
  root: Html = """
    <svg xmlns='http://www.w3.org/2000/svg' width='{across}mm' height='{down}mm' viewBox='0 0 {mm(width)} {mm(height)}'>
    <title>{title}</title>
    {print_style(page)}{style}{box("paper", (0.0, 0.0), width, height)}{shapes}</svg>

    """
  root.xml()
}
