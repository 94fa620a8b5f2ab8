// Turns what feeds send into single lines of text that are safe to print.
import html
import unicode
import html/appearance

// Collapses whitespace, and leaves out characters that could control a terminal.
pub fn one_line(text: Str) -> Text {
  var line = "", needs_space = false
  for char in text.chars {
    if char.is_space() {
      needs_space = not line.is_empty()
    } else if not char.is_unsafe_to_print() {
      if needs_space { line.push(' ') }
      line.push_char(char)
      needs_space = false
    }
  }

  unicode.nfc(line)
}

// Returns the words that a browser would show for this HTML.
pub fn from_html(markup: Str) -> Text {
  var text = "", is_hidden = false
  for token in html.tokenizer(markup) {
    match token {
      :start(tag) => {
        is_hidden = tag.name is "script" | "style" | "iframe"
        if appearance.separates_words(tag.name) { text.push(' ') }
      }
      :end(name) => {
        is_hidden = false
        if appearance.separates_words(name) { text.push(' ') }
      }
      :text(words) => if not is_hidden { text.add(words) }
      :comment(_) => {}
    }
  }

  one_line(text)
}

expect one_line(" a\n\t b\u{1b}[0m\u{a0}") == "a b[0m"
expect from_html("<p>un<b>done</b></p><p>R&amp;D<br>x<script>no()</script></p>") == "undone R&D x"
