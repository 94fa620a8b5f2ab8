// Reads RSS 1.0, RSS 2.0 and Atom documents into one plain form.
import html
import url
import zone
import ./plain_text
import ./stories { Fingerprint }
import ./xml_reader { Element }

// Each text is one line, and is empty if the feed didn't give it.
pub data Entry {
  id: Text = "",
  link: Text = "",
  title: Text = "",
  text: Text = "",
  categories: List<Text> = [],
  published: Moment? = none,
  is_picture: Bool = false,  // whether it's an RSS item with full content that has no text
}

pub data Feed { title: Text, entries: List<Entry> }

pub table Unreadable | message: Str {
  malformed          | "its answer isn't a complete XML document"
  not_a_feed         | "its answer isn't an RSS or Atom feed"
  unknown_encoding   | "its answer is in an encoding other than UTF-8 or Latin-1"
}

// Without a link or a body, the title is all that tells many entries apart.
pub fn Entry.fingerprint(self) -> Fingerprint {
  is_bare = @link.is_empty() or @text.is_empty()
  stories.fingerprint(@link, if is_bare { "{@title}\n{@text}" } else { @text })
}

pub proof fn same_link_and_text_have_one_fingerprint(a: Entry, b: Entry) {
  require a.link == b.link and a.text == b.text
  require a.title == b.title or not (a.link.is_empty() or a.text.is_empty())
  claim a.fingerprint() == b.fingerprint()
}

// `address` is where the document came from, which its links may be relative to.
pub fn parse(body: [u8], address: Str, content_type: Str = "") -> Feed {
  document = decode(body, content_type)
  read_feed(xml_reader.root(document), address) catch xml_reader.Malformed(_) {
    fail Unreadable.malformed
  }
}

fn decode(body: [u8], content_type: Str) -> Text {
  // Labels are often wrong, and text in another encoding is rarely valid UTF-8 by chance.
  if body.utf8() is some(text) { return text }

  as_utf8 = body.utf8_lossy()
  declared = label_after(as_utf8.cut('>').0, "encoding") else "utf8"
  label = match label_after(content_type, "charset") {
    // Many servers say UTF-8 of every file, so there the feed's own word may count for more.
    some("utf8") if not is_mostly_readable(as_utf8) => declared
    some(served) => served
    none => declared
  }

  match label {
    "utf8" => as_utf8
    "iso88591" | "latin1" | "windows1252" | "cp1252" | "usascii" => from_windows_1252(body)
    else => fail Unreadable.unknown_encoding
  }
}

// Whether at least half of the characters beyond ASCII came through.
fn is_mostly_readable(lossy: Str) -> Bool {
  2 * lossy.count("\u{fffd}") <= lossy.chars.filter(char => Int(char) > 127).size
}

// It's Latin-1 apart from 128 to 159, and HTML reads references to those numbers as Windows does.
fn from_windows_1252(body: [u8]) -> Text {
  var text = ""
  for byte in body {
    if 128 <= byte <= 159 {
      text.add(html.unescape("&#{byte};"))
    } else {
      text.push_char(Char(byte))
    }
  }

  text
}

const label_ends = ascii_set("\"'; ?=")

// Returns the name of an encoding in lower case, without hyphens or underscores.
fn label_after(text: Str, key: Str) -> Text? {
  lower = text.lower_ascii()
  rest = try lower.cut_text(key).1
  label = try rest.trim_chars(label_ends).split_in(label_ends).first()
  if label.is_empty() { none } else { label.replace("-", "").replace("_", "") }
}

fn read_feed(root: Element, address: Str) -> Feed {
  base = base_of(root, address)
  if root.name == "feed" or root.name.ends_with(":feed") {
    prefix = root.name.trim_suffix("feed")
    parts = root.children()
    return Feed {
      title: atom_text(parts, "{prefix}title"),
      entries: named(parts, "{prefix}entry").map(entry => read_atom_entry(entry, prefix, base)),
    }
  }

  if root.name is not "rss" | "rdf:RDF" { fail Unreadable.not_a_feed }
  outer = root.children()
  channel = outer.first_where(part => part.name == "channel") else fail Unreadable.not_a_feed
  inner = channel.children()
  items = named(inner, "item") + named(outer, "item")  // RSS 1.0 has them beside the channel.
  Feed { title: rss_title(inner), entries: items.map(item => read_rss_item(item, base)) }
}

fn read_rss_item(item: Element, base: Str) -> Entry {
  parts = item.children()
  guid = text_of(parts, ["guid"])
  is_permalink = (guid.starts_with("http://") or guid.starts_with("https://"))
    and named(parts, "guid").all(part => part.attribute("isPermaLink") != "false")
  link = text_of(parts, ["link"])
  categories = named(parts, "category") + named(parts, "dc:subject")
  markup = text_of(parts, ["content:encoded"])
  content = plain_text.from_html(markup)

  Entry {
    id: if guid.is_empty() { item.attribute("rdf:about") else "" } else { guid },
    link: resolve(base, if link.is_empty() and is_permalink { guid } else { link }),
    title: rss_title(parts),
    text: if content.is_empty() {
      plain_text.from_html(text_of(parts, ["description"]))
    } else {
      content
    },
    categories: labels(categories.map(category => category.text())),
    published: parse_date(text_of(parts, ["pubDate", "dc:date"])),
    is_picture: content.is_empty() and not markup.is_empty(),
  }
}

// RSS doesn't say whether a title is HTML. Many are escaped twice, but few have tags, and a title
// such as "Why Vec<T>?" mustn't lose a word.
fn rss_title(parts: [Element]) -> Text {
  plain_text.one_line(html.unescape_attribute(text_of(parts, ["title"])))
}

fn read_atom_entry(entry: Element, prefix: Str, feed_base: Str) -> Entry {
  parts = entry.children()
  link = named(parts, "{prefix}link")
      .filter(link => (link.attribute("rel") else "alternate") == "alternate")
      .filter_map(link => link.attribute("href"))
      .first()
    else ""
  content = atom_text(parts, "{prefix}content")
  categories = named(parts, "{prefix}category")
    .filter_map(category => category.attribute("label") else category.attribute("term"))

  Entry {
    id: text_of(parts, ["{prefix}id"]),
    link: resolve(base_of(entry, feed_base), link),
    title: atom_text(parts, "{prefix}title"),
    text: if content.is_empty() { atom_text(parts, "{prefix}summary") } else { content },
    categories: labels(categories),
    published: parse_date(text_of(parts, ["{prefix}published", "{prefix}updated"])),
  }
}

fn atom_text(parts: [Element], name: Str) -> Text {
  element = parts.first_where(part => part.name == name) else return ""
  match element.attribute("type") else "text" {
    "html" | "text/html" => plain_text.from_html(element.text())
    "xhtml" | "application/xhtml+xml" => plain_text.from_html(element.html())
    else => plain_text.one_line(element.text())
  }
}

fn named(parts: [Element], name: Str) -> List<Element> { parts.filter(part => part.name == name) }

// Returns the text for the first of these names that has any.
fn text_of(parts: [Element], names: [Str]) -> Text {
  for name in names {
    element = parts.first_where(part => part.name == name) else continue
    text = element.text()
    if not text.is_blank() { return text.trim() }
  }

  ""
}

fn labels(texts: [Text]) -> List<Text> {
  texts
    .map(text => plain_text.one_line(html.unescape_attribute(text)))
    .filter(label => not label.is_empty())
}

// A base is copied into every link, so one that's longer than servers accept is ignored.
fn base_of(element: Element, outer: Str) -> Text {
  base = element.attribute("xml:base") else return outer
  if base.size > 8192 { outer } else { url.resolve(outer, base) else outer }
}

// A link that isn't a valid URL is kept as it was written, since a browser may still open it.
fn resolve(base: Str, link: Str) -> Text {
  line = plain_text.one_line(link)
  if line.is_empty() { "" } else { url.resolve(base, line) else line }
}

// Both kinds of date turn up in both kinds of feed. One with no zone is taken to be in UTC.
fn parse_date(text: Str) -> Moment? {
  parsed = try (zone.parse_iso8601(text) else zone.parse_email_date(text))
  local = parsed.local_time()
  parsed.moment() else local.date.at(local.time)
}
