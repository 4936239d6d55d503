// Sets lettering that may have a name in it. The viewer chooses the fonts, so wherever there's a
// name, the SVG holds the text to its estimated width or to the room that it has. A poor estimate
// can't make it overflow.
import markup
import unicode
import ../mentions { Piece }

// A place for one line. Its element takes its `font-size` from here. Both numbers are in pixels.
pub data Slot { face: Face, font_size: F64, room: Size }

// Puts the line into an empty element, such as `<text x='0'></text>`.
pub fn Slot.fill(self, empty: Html, line: [Piece]) -> Html {
  content = Html.join(line.map(in_place))
  if line.all(piece => piece is :words(_)) { return extended(empty, "", content) }

  pixels = length(line.map(piece => "{piece.shown()}").join(""), @face, @font_size, @room)
  fitting = "\n textLength='{pixels}' lengthAdjust='spacingAndGlyphs' xml:space='preserve'"
  extended(empty, fitting, content)
}

// The empty element, clipped by the path whose id is `kind` and then `number`.
pub fn clipped(empty: Html, kind: Literal, number: Int) -> Html {
  extended(empty, " clip-path='url(#{kind}{number})'", "")
}

// Html can't hold attributes without their tag. They aren't escaped here, so they must only ever be
// made of literals and numbers.
fn extended(empty: Html, attributes: Str, content: Html) -> Html {
  (opening, some(closing)) = empty.text().cut_text("></") else panic("the element is empty")
  markup.any_html("{opening}{attributes}>{content.text()}</{closing}")
}

test "only a line with a name is held to a length, and either kind is escaped" {
  slot = Slot { face: :bold_sans, font_size: 100.0, room: 50 }
  expect slot.fill("<text></text>", [:words("></")]).text() == "<text>&gt;&lt;/</text>"
  expect slot.fill("<text></text>", [:name("></")]).text()
    == "<text\n textLength='50' lengthAdjust='spacingAndGlyphs' xml:space='preserve'>&gt;&lt;/</text>"
}

fn in_place(piece: Piece) -> Html {
  match piece {
    :words(words) => "{words}"
    :name(name) => isolated(name)
  }
}

// A name that takes its direction from its own letters. Otherwise one that reads from right to left
// would have its last mark at its start, and two would swap places in a line. No script before
// Hebrew's block reads that way.
fn isolated(name: Str) -> Html {
  if name.char_list().all(c => c < '\u{590}') { return "{name}" }
  "<tspan unicode-bidi='plaintext'>{name}</tspan>"
}

expect isolated("Zoë").text() == "Zoë"
expect isolated("שרה").text().starts_with("<tspan unicode-bidi=")

pub type Face = bold_sans | italic_serif

// In hundredths of the font's size, from the space to the tilde, for Arial Bold and Times Italic.
const bold_sans_widths: [Int; 95] = [
  28, 33, 47, 56, 56, 89, 72, 24, 33, 33, 39, 58, 28, 33, 28, 28, 56, 56, 56, 56, 56, 56, 56, 56,
  56, 56, 33, 33, 58, 58, 58, 61, 98, 72, 72, 72, 72, 67, 61, 78, 72, 28, 56, 72, 61, 83, 72, 78,
  67, 78, 72, 67, 61, 72, 67, 94, 67, 67, 61, 33, 28, 33, 58, 56, 33, 56, 61, 56, 61, 56, 33, 61,
  61, 28, 28, 56, 28, 89, 61, 61, 61, 61, 39, 56, 33, 61, 56, 78, 56, 56, 50, 39, 28, 39, 58,
]

const italic_serif_widths: [Int; 95] = [
  25, 33, 42, 50, 50, 83, 78, 21, 33, 33, 50, 67, 25, 33, 25, 28, 50, 50, 50, 50, 50, 50, 50, 50,
  50, 50, 33, 33, 67, 67, 67, 50, 92, 61, 61, 67, 72, 61, 61, 72, 72, 33, 44, 67, 56, 83, 67, 72,
  61, 72, 61, 50, 56, 72, 61, 83, 61, 56, 56, 39, 28, 39, 42, 50, 33, 50, 50, 44, 50, 44, 28, 50,
  50, 28, 28, 44, 28, 72, 50, 50, 50, 50, 39, 39, 28, 50, 44, 67, 44, 44, 39, 40, 27, 40, 54,
]

// The `textLength` for this text, in pixels.
fn length(text: Str, face: Face, size: F64, room: Size) -> Int {
  claim result <= room

  hundredths = unicode.graphemes(text).map(grapheme => width(grapheme, face)).sum()
  min((F64(hundredths) * size / 100.0).round().to_int() else panic("text is a line long"), room)
}

fn width(grapheme: Str, face: Face) -> Int {
  base = unicode.nfd(grapheme).char_list()[0]
  widths = if face is :bold_sans { bold_sans_widths } else { italic_serif_widths }
  if widths.get(Int(looks_like(base)) - Int(' ')) is some(known) { return known }

  // Long dashes, Arabic phrases and cuneiform signs can be as wide as a word.
  if base is '\u{2e3a}' | '\u{2e3b}' | '\u{fdfd}' | '\u{12000}'..='\u{1254f}' { return 300 }

  columns = max(unicode.display_width(grapheme), 1)
  if unicode.char_width(base) == 2 and unicode.is_letter(base) { return 100 }
  columns * if unicode.is_upper(base) { 76 } else { 60 }
}

table looks_like(c: Char) -> Char {
  '’' or '‘' => '\''
  '…' or '—' => '@'
  else       => c
}

test "a name keeps its own width if there's room, and accents add none" {
  expect length("Sam", :bold_sans, 100.0, 1000) == 67 + 56 + 89
  expect length("Zoë", :bold_sans, 13.0, 104) == length("Zoe\u{308}", :bold_sans, 13.0, 104)
  expect length("Zoë", :bold_sans, 13.0, 104) == length("Zoe", :bold_sans, 13.0, 104)
  expect length("美咲", :italic_serif, 22.0, 104) == 44
  expect length("\u{fdfd}", :bold_sans, 13.0, 104) == 39
  expect length("W".repeat(12), :bold_sans, 13.0, 104) == 104
}

test "no character is squeezed to nothing" (c: Char, face: Face) {
  expect length("{c}", face, 11.5, 78) >= 2
}
