// Wraps a letter's lines, and breaks them into pages.
import unicode
import ./ink { ink, ink_in, ink_joins, spaces_have_no_ink, words_keep_ink }
import ./wording { Line, ink_of }

// The lower limits leave room for a page's footer, and the upper ones are far beyond any paper.
pub type Width = Int where 30 <= it <= 1000
pub type Height = Int where 10 <= it <= 1000

// A page ends with an empty line, and then the letter's number and its own.
pub const footer_lines = 2

pub data Paper { width: Width, height: Height, is_two_sided: Bool }

pub data Page { lines: List<Text> }

pub spec fn ink_on(pages: [Page]) -> [Int] { pages.flat_map(page => ink_in(page.lines)) }

pub fn lay_out(lines: [Line], paper: Paper) -> List<Page> {
  // Wrapping and paging lose, add and reorder nothing but spaces.
  claim ink_on(result) == ink_of(lines)
  claim every page in result { 1 <= page.lines.size <= paper.height - footer_lines }

  // No page is blank.
  claim every page in result { not ink_in(page.lines).is_empty() }

  var pages = List<Page>()
  sections = lines.split_where(line => line is :page_break)
  proof breaks_have_no_ink(lines)
  for at, section in sections {
    invariant ink_on(pages) == sections[..at].flat_map(done => ink_of(done))

    pages.append(paginate(wrap_all(section, paper.width), paper.height - footer_lines))
  }

  pages
}

proof fn breaks_have_no_ink(lines: [Line]) {
  claim lines.split_where(line => line is :page_break).flat_map(section => ink_of(section))
    == ink_of(lines)
  decreases lines.size

  if lines.find_where(line => line is :page_break) is some(at) {
    breaks_have_no_ink(lines[at + 1..])
  }
}

fn wrap_all(lines: [Line], width: Width) -> List<Text> {
  claim ink_in(result) == ink_of(lines)

  var rows = List<Text>()
  for line in lines {
    if line is :text(text) { rows.append(wrap(text, width)) }
  }

  rows
}

// A line that fits is left as it is. The rows of a longer one all keep its indent, unless that
// would take most of their room.
pub fn wrap(line: Str, width: Width) -> List<Text> {
  claim ink_in(result) == ink(line)

  if unicode.display_width(line) <= width { return [line] }
  indent = " ".repeat(min(line.size - line.trim_start().size, width / 2))
  room = width - indent.size

  var rows = List<Text>(), row = ""
  proof words_keep_ink(line)
  for word in line.words() {
    invariant ink_in(rows) + ink(row) + _rest.remaining().flat_map(later => ink(later)) == ink(line)

    longer = if row == "" { "{word}" } else { "{row} {word}" }
    prove ink(longer) == ink(row) + ink(word) by {
      spaces_have_no_ink(" ")
      ink_joins(row, " " + word)
      ink_joins(" ", word)
    }

    if unicode.display_width(longer) <= room {
      row = longer
      continue
    }

    spec so_far = ink_in(rows) + ink(row)
    if row != "" { rows.push(row) }
    prove ink_in(rows) == so_far
    rows.append(split_word(word, room))
    prove ink_in(rows) == so_far + ink(word)
    spec with_last = rows
    row = rows.pop() else panic("a word has at least one piece")
    prove with_last == rows + [row]
    prove ink_in(rows) + ink(row) == so_far + ink(word)
  }

  prove ink_in(rows) + ink(row) == ink(line)
  rows.push(row)
  prove ink_in(rows) == ink(line)
  proof spaces_have_no_ink(indent)
  prove every text in rows { ink(indent + text) == ink(text) } by { ink_joins(indent, text) }
  indented = rows.map(text => indent + text)
  proof flat_map_same(indented, text => ink(text), rows, text => ink(text))
  indented
}

fn split_word(word: Str, room: Int) -> List<Text> {
  claim result.size > 0 and ink_in(result) == ink(word)

  var pieces = List<Text>(), rest = word, taken = 0
  for character in unicode.graphemes(word) {
    invariant ink_in(pieces) + ink(rest) == ink(word)

    if taken > 0 and unicode.display_width(rest[..taken + character.size]) > room {
      pieces.push(rest[..taken])
      proof ink_joins(rest[..taken], rest[taken..])
      rest = rest[taken..]
      taken = 0
    }

    taken += character.size
  }

  pieces.push(rest)
  pieces
}

spec fn printed(lines: [Text]) -> [Text] { lines.filter(line => not line.is_blank()) }

// Empty lines are dropped at the top of a page, except for the first, where they leave room for a
// letterhead. They're dropped there too if no words would fit below them.
fn paginate(lines: [Text], room: Int) -> List<Page> {
  require room >= 3

  // Every line with words in it is on a page, once and in order.
  claim result.flat_map(page => printed(page.lines)) == printed(lines)
  claim ink_on(result) == ink_in(lines)
  claim every page in result { 1 <= page.lines.size <= room }
  claim every page in result { not ink_in(page.lines).is_empty() }

  var pages = List<Page>(), start = 0
  while start < lines.size {
    invariant 0 <= start <= lines.size
    invariant pages.flat_map(page => printed(page.lines)) == printed(lines[..start])
    invariant ink_on(pages) == ink_in(lines[..start])

    if start > 0 and lines[start] == "" {
      start += 1
      continue
    }

    end = start + page_length(lines[start..], room)
    page = lines[start..end]
    prove (any line in page { not line.is_blank() }) == not ink_in(page).is_empty()
    prove ink_in(lines[..end]) == ink_in(lines[..start]) + ink_in(page)
    if page.any(line => not line.is_blank()) { pages.push(Page { lines: page }) }
    start = end
  }

  pages
}

// Returns how many of the lines go on this page. One line of a paragraph isn't left by itself on
// either side of the break.
fn page_length(lines: [Text], room: Int) -> Int {
  require room >= 3

  if lines.size <= room { return lines.size }

  var length = room
  is_last_alone = lines[length] != "" and (length + 1 == lines.size or lines[length + 1] == "")
  if is_last_alone and lines[length - 1] != "" { length -= 1 }
  is_first_alone = lines[length - 2] == "" and lines[length - 1] != ""
  if is_first_alone and lines[length] != "" { length -= 1 }
  length
}

pub fn Paper.sheets_for(self, pages: Size) -> Size {
  // There's a side for every page, and no sheet is wholly blank.
  claim if @is_two_sided { pages <= 2 * result <= pages + 1 } else { result == pages }

  if @is_two_sided { pages.ceil_div(2) } else { pages }
}
