// A sheet of the drawing set, as SVG. It's filled from the top down, and grows to fit.
import markup
import unicode
import ./summary

// Coordinates are in pixels.
pub const width = 1_100
pub const margin = 40
pub const line_height = 19
const line_columns = 130

pub const ink = "#1f2933"
pub const gray = "#66727f"
const red = "#b3261e"

// Chains also have numbers, so nothing is lost when these repeat or are printed in gray.
const chain_colors: List<Text> = ["#1f63b5", "#12805c", "#7b45b0", "#b85410", "#0d7b8f", "#b0356f"]

pub fn chain_color(input: Int) -> Str { chain_colors[(input - 1) % chain_colors.size] }

pub type Anchor = start | middle | end

pub data Font { size: Int = 13, is_bold: Bool = false, color: Str = ink, anchor: Anchor = :start }

// `y` is the baseline.
pub fn label(x: Int, y: Int, text: Str, font: Font = Font {}) -> Html {
  weight = if font.is_bold { "bold" } else { "normal" }
  """
    <text x="{x}" y="{y}" font-size="{font.size}" font-weight="{weight}" fill="{font.color}" text-anchor="{font.anchor.name}">{text}</text>

    """
}

pub fn line(x1: Int, y1: Int, x2: Int, y2: Int, color: Str = ink, thickness: Int = 1) -> Html {
  """
    <line x1="{x1}" y1="{y1}" x2="{x2}" y2="{y2}" stroke="{color}" stroke-width="{thickness}"/>

    """
}

// Breaks text into lines at spaces, and inside any word that's too long for a line.
pub fn wrap(text: Str, columns: Int) -> List<Text> {
  var lines: List<Text> = [""]
  for word in text.words() {
    if not lines[lines.size - 1].is_empty() {
      fits =
        unicode.display_width(lines[lines.size - 1]) + 1 + unicode.display_width(word) <= columns
      if fits { lines[lines.size - 1].push(' ') } else { lines.push("") }
    }

    for character in word.chars {
      if unicode.display_width("{lines[lines.size - 1]}{character}") > columns { lines.push("") }
      lines[lines.size - 1].push_char(character)
    }
  }

  lines
}

// `y` is where the free space starts.
pub type Sheet { pub readonly title: Text, shapes: List<Html> = [], pub readonly y: Int = 62 }

pub fn Sheet.new(project: Str, title: Str) -> Sheet {
  var sheet = Sheet { title }
  for text in wrap(title, 62) {
    sheet.add(label(margin, sheet.y + 24, text, Font { size: 24, is_bold: true }))
    sheet.advance(32)
  }

  sheet.paragraph(project, Font { color: gray })
  sheet
}

pub fn Sheet.add(edit self, take shape: Html) { @shapes.push(shape) }
pub fn Sheet.advance(edit self, height: Int) { @y += height }

pub fn Sheet.heading(edit self, text: Str) {
  @add(label(margin, @y + 30, text, Font { size: 15, is_bold: true }))
  @add(line(margin, @y + 37, width - margin, @y + 37, "#cbd2d9"))
  @advance(43)
}

pub fn Sheet.paragraph(edit self, text: Str, font: Font = Font {}, indent: Int = 0) {
  for each in wrap(text, line_columns) {
    @add(label(margin + indent, @y + 14, each, font))
    @advance(line_height)
  }
}

// A line that stands out, in a box across the sheet.
pub fn Sheet.warning(edit self, text: Str) {
  @add(
    "<rect x='{margin}' y='{@y + 8}' width='{width - 2 * margin}' height='32' fill='#fff3c4' stroke='{red}' stroke-width='2'/>\n"
  )
  @add(label(margin + 12, @y + 29, text, Font { size: 15, is_bold: true, color: red }))
  @advance(40)
}

// The only way to get a sheet's SVG, so every sheet has the review mark.
pub fn Sheet.svg(self, number: Int, total: Int) -> Html {
  claim summary.is_marked(result.text())

  height = @y + 76
  mark = label(margin, 36, summary.review_mark, Font { size: 15, is_bold: true, color: red })
  count = label(width - margin, 36, "Sheet {number} of {total}", Font { anchor: :end })
  sign_off = label(
    margin,
    height - 28,
    "Drawn from the homeowner's own figures.   Reviewed by ______________________________   Date ______________",
    Font { color: gray },
  )
  """
    <svg xmlns="http://www.w3.org/2000/svg" viewBox="0 0 {width} {height}" width="{width}" height="{height}" font-family="Helvetica, Arial, sans-serif">
    <title>{@title}</title>
    <rect width="{width}" height="{height}" fill="#fff"/>
    <rect x="12" y="12" width="{width - 24}" height="38" fill="#fdecea"/>
    <rect x="12" y="12" width="{width - 24}" height="{height - 24}" fill="none" stroke="{ink}"/>
    {mark}{count}{@shapes}{sign_off}</svg>

    """
}
