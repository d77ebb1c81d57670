// The text that's being edited, and the caret in it. tui's Editor keeps the text and its undo
// steps, and this adds moving by lines.
import unicode
import extra/tui { Editor, Event }
import ./invisible

const page_lines = 10

pub type Sheet {
  editor: Editor,
  // The column that Up and Down aim for, which is remembered across shorter lines.
  wanted_column: Size? = none,
}

// The caret starts at the end, where a dance is carried on.
pub fn Sheet.new(text: Str) -> Sheet { Sheet { editor: Editor.with_text(text, []) } }

pub fn Sheet.text(self) -> Text { @editor.text() }

pub fn Sheet.caret_row(self) -> Size { @editor.before_cursor.count("\n") }

pub fn Sheet.caret_column(self) -> Size { width(@editor.before_cursor[@line_start()..]) }

pub fn Sheet.caret_line(self) -> Text { @text()[@line_start()..@line_end()] }

// Returns a line as it's drawn. A tab takes one column, wherever the line has been scrolled to.
pub fn drawn(line: Str) -> Text { line.replace("\t", " ") }

pub fn width(text: Str) -> Size { tui.display_width(drawn(text)) }

fn Sheet.line_start(self) -> Size {
  if @editor.before_cursor.find_last('\n') is some(at) { at + 1 } else { 0 }
}

fn Sheet.line_end(self) -> Size {
  @editor.before_cursor.size + @editor.after_cursor.cut('\n').0.size
}

// Returns false if the event isn't an editing key or a paste.
pub fn Sheet.handle(edit self, event: Event) -> Bool {
  match event {
    :key(:up, :plain) => @move_down(-1)
    :key(:down, :plain) => @move_down(1)
    :key(:page_up, :plain) => @move_down(-page_lines)
    :key(:page_down, :plain) => @move_down(page_lines)
    else => {
      if not @handle_in_line(event) { return false }
      @wanted_column = none
    }
  }

  true
}

fn Sheet.handle_in_line(edit self, event: Event) -> Bool {
  caret = @editor.before_cursor.size
  match event {
    :key(:home, :plain) => @editor.set_cursor(@line_start())
    :key(:end, :plain) => @editor.set_cursor(@line_end())
    // Some terminals send Ctrl-J for Enter, or Ctrl-H for Backspace.
    :key(:enter, :plain) | :key(:char('j'), :ctrl) => @replace(caret, caret, "\n")
    :key(:char('h'), :ctrl) => return @editor.handle_event(:key(:backspace, :plain))
    :key(:char('k'), :ctrl) => @delete_line()
    :key(:char(_), :plain)
      | :key(:backspace | :delete, :plain)
      | :key(:left | :right, :plain | :ctrl)
      | :paste(_) => return @editor.handle_event(event)
    else => return false
  }

  true
}

pub fn Sheet.undo(edit self) {
  _ = @editor.undo()
  @wanted_column = none
}

pub fn Sheet.redo(edit self) {
  _ = @editor.redo()
  @wanted_column = none
}

// Replaces the first `size` bytes of the caret's line, and leaves the caret after the new ones.
pub fn Sheet.replace_line_start(edit self, size: Size, replacement: Str) {
  @replace(@line_start(), @line_start() + size, replacement)
}

// Adds these lines below the last one that isn't blank, and leaves the caret on the last of them.
pub fn Sheet.append(edit self, lines: [Text]) {
  text = @text()
  written = unicode.split_suffix_where(text, invisible.is_unseen).0.size
  end = written + text[written..].cut('\n').0.size
  @replace(end, end, (if written > 0 { "\n" } else { "" }) + lines.join("\n"))
}

// Makes a change that's undone by itself.
fn Sheet.replace(edit self, from: Size, to: Size, replacement: Str) {
  @editor.end_undo_step()
  _ = @editor.replace(from, to, replacement)
  @editor.end_undo_step()
  @wanted_column = none
}

fn Sheet.delete_line(edit self) {
  line_break = if @editor.after_cursor.has('\n') { 1 } else { 0 }
  @replace(@line_start(), @line_end() + line_break, "")
}

// Stops at the first or the last line.
fn Sheet.move_down(edit self, rows: Int) {
  column = @wanted_column else @caret_column()
  text = @text()
  lines = text.split('\n').list()
  row = (@caret_row() + rows).clamp(0, lines.size - 1)
  var offset = lines[..row].sum(line => line.size + 1), passed = 0
  for grapheme in unicode.graphemes(lines[row]) {
    passed += width(grapheme)
    if passed > column { break }
    offset += grapheme.size
  }

  @editor.set_cursor(offset)
  @wanted_column = column
}
