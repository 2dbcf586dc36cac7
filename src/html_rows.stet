// Reduces an HTML page to rows of text. What's outside any table is a row with one cell.
import html
import ./rows { Row }
import ./texts

type Role = table | row | cell | block | styling | unseen | other

table role_of(tag: Str) -> Role {
  "table"                                      => :table
  "tr"                                         => :row
  "td" or "th"                                 => :cell
  "br" or "p" or "div" or "li" or "pre" or "blockquote" or "hr" => :block
  "h1" or "h2" or "h3" or "h4" or "h5" or "h6" => :block
  "section" or "article" or "header" or "footer" or "main" or "aside" => :block
  "center" or "address" or "ul" or "ol" or "dl" => :block
  "b" or "i" or "u" or "em" or "strong" or "span" or "font" or "a" or "sub" => :styling
  "s" or "strike" or "del" or "wbr" or "nobr" or "code" or "tt" or "mark" => :styling
  "script" or "style" or "title"               => :unseen
  else                                         => :other
}

fn strikes_out(tag: html.Tag) -> Bool {
  tag.name is "s" | "strike" | "del"
    or (tag.get("style") else "").lower_ascii().contains("line-through")
}

// An element that strikes out its text, and how many with its name are open, counting itself.
data Strike { name: Text, depth: Int = 1 }

type Page {
  rows: List<Row> = [],
  cells: List<Text> = [],  // the row so far
  spans: List<(Size, Int)> = [],
  open_tables: List<Size> = [],  // the numbers of the tables that haven't ended, innermost last
  table_count: Size = 0,
  strike: Strike? = none,
  is_unseen: Bool = false,
  keeps_line_breaks: Bool = false,
}

// Stands in a cell for a line break in the source, until the cell is whole.
const source_break = "\r"
const indent = ascii_set(" \t")

// A browser shows a break in the source, with the indent around it, as one space.
fn unwrapped(cell: Str) -> Text {
  pieces = cell.split_text(source_break).map(piece => piece.trim_chars(indent))
  pieces.filter(piece => not piece.is_empty()).join(" ")
}

fn Page.end_row(edit self) {
  if @cells.is_empty() { return }
  @rows.push(Row {
    table_number: @open_tables.last() else 0,
    cells: replace(edit @cells, []).map(cell => unwrapped(cell)),
    spans: replace(edit @spans, []),
  })
}

fn Page.add_text(edit self, text: Str) {
  if not @cells.is_empty() {
    @cells[@cells.size - 1].add(text)
  } else if not text.is_blank() {
    @cells.push(text)
  }
}

// Marks each line that's struck out, so that no reading is taken from it.
fn Page.marked(self, text: Str) -> Text {
  if @strike is none { return text }
  text.split('\n').map(line => line + if line.is_blank() { "" } else { texts.stroke }).join("\n")
}

fn Page.follow_strike(edit self, token: html.Token) {
  edit strike = @strike else {
    if token is :start(tag) and strikes_out(tag) { @strike = Strike { name: tag.name } }
    return
  }

  if token is :start(tag) and tag.name == strike.name { strike.depth += 1 }
  if token is :end(name) and name == strike.name { strike.depth -= 1 }
  if strike.depth == 0 { @strike = none }
}

fn Page.add_tag(edit self, name: Str, is_start: Bool, column_span: Int = 1) {
  if name == "pre" { @keeps_line_breaks = is_start }
  match role_of(name) {
    :table => {
      @end_row()
      if is_start {
        @table_count += 1
        @open_tables.push(@table_count)
      } else {
        _ = @open_tables.pop()
      }
    }
    :row => @end_row()
    :cell => if is_start {
      if column_span > 1 { @spans.push((@cells.size, column_span)) }
      @cells.push("")
    }
    :block => @add_text("\n")
    :styling => {}
    :unseen => @is_unseen = is_start
    // The space keeps a footnote's number from joining a reading.
    :other => @add_text(" ")
  }
}

pub fn parse(source: Str) -> List<Row> {
  var page = Page {}
  for token in html.tokenizer(source) {
    page.follow_strike(token)
    match token {
      :start(tag) =>
        page.add_tag(tag.name, is_start: true, tag.get("colspan")?.trim().to_int() else 1)
      :end(name) => page.add_tag(name, is_start: false)
      :text(_) if page.is_unseen => {}
      :text(text) if page.keeps_line_breaks => page.add_text(page.marked(text))
      :text(text) => page.add_text(page.marked(text.replace("\n", source_break)))
      :comment(_) => {}
    }
  }

  page.end_row()
  page.rows
}
