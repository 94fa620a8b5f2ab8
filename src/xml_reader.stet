// Reads as much of XML as feeds need, one level of elements at a time.
//
// Real feeds have HTML's entities, bare ampersands and unclosed tags in their text, so the inside
// of an element isn't checked until its children are asked for. A document that's cut off is
// refused.
import html
import scan

pub data Malformed {}

pub type Element {
  pub readonly name: Str,  // with its prefix, as in dc:date
  attributes: List<(Str, Str)>,
  source: Str = "",  // all that's between its tags, as it was written
}

type Token =
  | open(Element)
  | empty(Element)
  | close(Str)
  | text(Str)
  | cdata(Str)
  | ignored  // a comment, a declaration or a processing instruction

const spaces = ascii_set(" \t\r\n")
const name_ends = ascii_set(" \t\r\n/>=")
const declaration_ends = ascii_set("[>")

// Returns the document's outermost element. Whatever follows it is ignored.
pub fn root(document: Str) -> Element {
  var scanner = scan.new(document)
  next_element(edit scanner) else fail Malformed {}
}

pub fn Element.children(self) -> List<Element> {
  var scanner = scan.new(@source), children = List<Element>()
  while next_element(edit scanner) is some(child) { children.push(child) }
  children
}

pub fn Element.attribute(self, name: Str) -> Text? {
  (_, value) = try @attributes.first_where(attribute => attribute.0 == name)
  html.unescape_attribute(value)
}

// Returns the contents with entities and CDATA decoded. Any tags stay as they were written.
pub fn Element.text(self) -> Text {
  var scanner = scan.new(@source), text = ""
  while not scanner.is_at_end() {
    start = scanner.offset()
    match next_token(edit scanner) {
      :text(escaped) => text.add(html.unescape_attribute(escaped))  // This spares ?a=1&copy=2.
      :cdata(literal) => text.add(literal)
      :open(_) | :empty(_) | :close(_) => text.add(scanner.text_since(start))
      :ignored => {}
    }
  }

  text
}

// Rewrites XHTML contents as HTML, which has no prefixes or CDATA, and in which <script/> never
// ends. Attributes are left out.
pub fn Element.html(self) -> Text {
  var scanner = scan.new(@source), markup = ""
  while not scanner.is_at_end() {
    match next_token(edit scanner) {
      :text(escaped) => markup.add(escaped)
      :cdata(literal) => markup.add(literal.replace("&", "&amp;").replace("<", "&lt;"))
      :open(inner) => markup.add("<{local_name(inner.name)}>")
      :empty(inner) => markup.add("<{local_name(inner.name)}></{local_name(inner.name)}>")
      :close(name) => markup.add("</{local_name(name)}>")
      :ignored => {}
    }
  }

  markup
}

fn local_name(name: Str) -> Str { name.cut(':').1 else name }

fn next_element(edit scanner: scan.Scanner) -> Element? {
  while not scanner.is_at_end() {
    match next_token(edit scanner) {
      :open(element) => return Element {
        ..element,
        source: eat_contents(edit scanner, element.name),
      }
      :empty(element) => return element
      :close(_) | :text(_) | :cdata(_) | :ignored => {}
    }
  }

  none
}

// Consumes the rest of an element whose start tag was just read.
fn eat_contents(edit scanner: scan.Scanner, name: Str) -> Str {
  start = scanner.offset()
  var depth = 1
  while not scanner.is_at_end() {
    contents = scanner.text_since(start)
    token = next_token(edit scanner)
    if token is :open(inner) and inner.name == name { depth += 1 }
    if token is :close(closed) and closed == name { depth -= 1 }
    if depth == 0 { return contents }
  }

  fail Malformed {}
}

fn next_token(edit scanner: scan.Scanner) -> Token {
  if not scanner.eat("<") { return :text(scanner.eat_until('<')) }
  if scanner.eat("![CDATA[") { return :cdata(eat_through(edit scanner, "]]>")) }
  if scanner.eat("/") { return :close(eat_through(edit scanner, ">").trim()) }

  if scanner.eat("!--") {
    _ = eat_through(edit scanner, "-->")
  } else if scanner.eat("?") {
    _ = eat_through(edit scanner, ">")
  } else if scanner.eat("!") {
    // What a doctype declares in brackets is skipped in the same way, so no entity is ever
    // expanded.
    _ = scanner.eat_until_one_of(declaration_ends)
    _ = scanner.next()
  } else if scanner.peek_byte() is some(first) and (first.is_letter() or first == '_') {
    return eat_start_tag(edit scanner)
  } else {
    return :text("<")
  }

  :ignored
}

fn eat_start_tag(edit scanner: scan.Scanner) -> Token {
  name = scanner.eat_until_one_of(name_ends)
  var attributes = List<(Str, Str)>()
  loop {
    scanner.skip_while(spaces)
    if scanner.eat(">") { return :open(Element { name, attributes }) }
    if scanner.eat("/>") { return :empty(Element { name, attributes }) }
    if scanner.is_at_end() { fail Malformed {} }
    if scanner.eat("/") { continue }

    attribute = scanner.eat_until_one_of(name_ends)
    scanner.skip_while(spaces)
    if scanner.eat("=") { attributes.push((attribute, eat_value(edit scanner))) }
  }
}

fn eat_value(edit scanner: scan.Scanner) -> Str {
  scanner.skip_while(spaces)
  if scanner.eat("\"") { return eat_through(edit scanner, "\"") }
  if scanner.eat("'") { return eat_through(edit scanner, "'") }
  scanner.eat_until_one_of(name_ends)
}

// Consumes everything through the next `end`, and returns what came before it.
fn eat_through(edit scanner: scan.Scanner, end: Str) -> Str {
  before = scanner.eat_until_text(end)
  if not scanner.eat(end) { fail Malformed {} }
  before
}
