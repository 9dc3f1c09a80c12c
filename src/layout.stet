// Wraps a letter's lines, and breaks them into pages.
import unicode
import ./wording { Line }

// The lower limits leave room for a page's footer, and the upper ones are far beyond any paper.
pub type Width = Int where 30 <= it <= 1000
pub type Height = Int where 10 <= it <= 1000

// A page ends with an empty line, and then the letter's number and its own.
pub const footer_lines = 2

pub data Paper { width: Width, height: Height, is_two_sided: Bool }

pub data Page { lines: List<Text> }

pub fn lay_out(lines: [Line], paper: Paper) -> List<Page> {
  var pages = List<Page>()
  for section in lines.split_where(line => line is :page_break) {
    wrapped =
      section.flat_map(line => if line is :text(text) { wrap(text, paper.width) } else { [] })
    pages.append(paginate(wrapped, paper.height - footer_lines))
  }

  pages
}

// A line that fits is left as it is. The rows of a longer one all keep its indent, unless that
// would take most of their room.
pub fn wrap(line: Str, width: Width) -> List<Text> {
  if unicode.display_width(line) <= width { return [line] }
  indent = " ".repeat(min(line.size - line.trim_start().size, width / 2))
  room = width - indent.size

  var rows = List<Text>(), row = ""
  for word in line.words() {
    longer = if row == "" { "{word}" } else { "{row} {word}" }
    if unicode.display_width(longer) <= room {
      row = longer
      continue
    }

    if row != "" { rows.push(row) }
    rows.append(split_word(word, room))
    row = rows.pop() else panic("a word has at least one piece")
  }

  rows.push(row)
  rows.map(text => indent + text)
}

fn split_word(word: Str, room: Int) -> List<Text> {
  var pieces = List<Text>(), piece = ""
  for character in unicode.graphemes(word) {
    if piece != "" and unicode.display_width(piece + character) > room {
      pieces.push(replace(edit piece, ""))
    }

    piece.add(character)
  }

  pieces.push(piece)
  pieces
}

spec fn printed(lines: [Text]) -> [Text] { lines.filter(line => line != "") }

// Empty lines are dropped at the top of a page, except for the first, where they leave room for a
// letterhead.
fn paginate(lines: [Text], room: Int) -> List<Page> {
  require room >= 3

  // Every line with words in it is on a page, once and in order.
  claim result.flat_map(page => printed(page.lines)) == printed(lines)
  claim every page in result { 1 <= page.lines.size <= room }

  var pages = List<Page>(), start = 0
  if lines.all(line => line == "") { return pages }
  while start < lines.size {
    invariant 0 <= start <= lines.size
    invariant pages.flat_map(page => printed(page.lines)) == printed(lines[..start])

    if start > 0 and lines[start] == "" {
      start += 1
      continue
    }

    end = start + page_length(lines[start..], room)
    pages.push(Page { lines: lines[start..end] })
    start = end
  }

  pages
}

// Returns how many of the lines go on this page. One line of a paragraph isn't left by itself on
// either side of the break.
fn page_length(lines: [Text], room: Int) -> Int {
  require room >= 3

  if lines.size <= room { return lines.size }

  var length = room
  is_last_alone = lines[length] != "" and (length + 1 == lines.size or lines[length + 1] == "")
  if is_last_alone and lines[length - 1] != "" { length -= 1 }
  is_first_alone = lines[length - 2] == "" and lines[length - 1] != ""
  if is_first_alone and lines[length] != "" { length -= 1 }
  length
}

pub fn Paper.sheets_for(self, pages: Size) -> Size {
  // There's a side for every page, and no sheet is wholly blank.
  claim if @is_two_sided { pages <= 2 * result <= pages + 1 } else { result == pages }

  if @is_two_sided { pages.ceil_div(2) } else { pages }
}
