import time

const address = "https://blog.example/posts/feed.xml"

const rss = `
  <?xml version="1.0"?><rss version="2.0"><channel><title>Ann&#8217;s Kitchen</title>
  <atom:link href="self"/><image><title>Logo</title></image>
  <item><title>Salt &amp;amp; Vec&lt;T&gt;</title><link> salt </link>
  <guid isPermaLink="false">7</guid>
  <description>Short</description>
  <content:encoded><![CDATA[<p>Add</p><p>salt.</p>]]></content:encoded>
  <category>Baking</category><category/><pubDate>Tue, 05 Jan 2027 10:00:00 +0100</pubDate></item>
  <item><guid>https://blog.example/2</guid><description>&lt;b&gt;Hi&lt;/b&gt;</description>
  <pubDate>soon</pubDate></item></channel></rss>
  `

const atom = `
  <feed xml:base="/blog/"><title type="html">&lt;i&gt;Bob&lt;/i&gt;</title>
  <entry><id>tag:1</id><title>a &lt;b&gt; c</title><link rel="edit" href="no"/><link href="one"/>
  <content type="xhtml"><div>1 &lt;b <em>2</em></div></content><category term="t" label="Tools"/>
  <updated>2027-01-05T00:00:00Z</updated><published>2027-01-04T08:00:00</published></entry>
  <entry><source><title>Elsewhere</title></source><summary>Only this</summary></entry></feed>
  `

test "RSS 2.0" {
  salt = Entry {
    id: "7",
    link: "https://blog.example/posts/salt",
    title: "Salt & Vec<T>",
    text: "Add salt.",
    categories: ["Baking"],
    published: time.parse("2027-01-05T09:00:00Z"),
  }

  untitled = Entry { id: "https://blog.example/2", link: "https://blog.example/2", text: "Hi" }
  expect parse(rss, address) == Feed { title: "Ann’s Kitchen", entries: [salt, untitled] }
}

test "RSS 1.0" {
  document = `<rdf:RDF><channel><title>Old</title></channel>`
    + `<item rdf:about="x"><title>A</title><dc:date>2027-01-05</dc:date></item></rdf:RDF>`
  expect parse(document, address).entries
    == [Entry { id: "x", title: "A", published: time.parse("2027-01-05T00:00:00Z") }]
}

test "Atom" {
  first = Entry {
    id: "tag:1",
    link: "https://blog.example/blog/one",
    title: "a <b> c",
    text: "1 <b 2",
    categories: ["Tools"],
    published: time.parse("2027-01-04T08:00:00Z"),
  }

  expect parse(atom, address)
    == Feed { title: "Bob", entries: [first, Entry { text: "Only this" }] }
  expect parse("<a:feed><a:entry><a:id>1</a:id></a:entry></a:feed>", address).entries
    == [Entry { id: "1" }]
}

fn text_of_xhtml(content: Str) -> Text {
  document = `<feed><entry><content type="xhtml">` + content + "</content></entry></feed>"
  parse(document, address).entries[0].text
}

test "the text after an embedded script or player is read, and the player's markup isn't" {
  embedded = each(
    `<script src="x"/>`,
    `<iframe src="x"/>`,
    `<iframe src="x"><a href="y">Listen</a></iframe>`,
  )

  expect text_of_xhtml("<p>Before</p>{embedded}<p>After &amp; more</p>") == "Before After & more"
}

type Embed = script | style | iframe

type Piece = escaped | cdata | comment | empty(Embed) | filled(Embed)

test "XHTML's paragraphs are read as they were written, whatever is around them" (
  pieces: List<Piece>,
  has_prefix: Bool,
) {
  ns = if has_prefix { "x:" } else { "" }
  var content = "", paragraphs = List<Text>()
  for at, piece in pieces {
    content.add(match piece {
      :escaped => "<{ns}p>{at} &lt;b&gt; &amp;amp;</{ns}p>"
      :cdata => "<{ns}p><![CDATA[{at} <b> &amp;]]></{ns}p>"
      :comment => "<!-- <p>no</p> -->"
      :empty(embed) => "<{ns}{embed.name} src='x'/>"
      :filled(embed) => "<{ns}{embed.name}><{ns}a href='x'>no</{ns}a></{ns}{embed.name}>"
    })

    if piece is :escaped | :cdata { paragraphs.push("{at} <b> &amp;") }
  }

  expect text_of_xhtml("<{ns}div>{content}</{ns}div>") == paragraphs.join(" ")
}

test "encodings" {
  body = concat(["<feed><title>caf", [u8(0xe9)], "</title></feed>"])
  expect parse(concat([`<?xml encoding='ISO-8859-1'?>`, body]), address).title == "café"
  expect parse(body, address, "text/xml; charset=windows-1252").title == "café"
  expect from_windows_1252([0x93, 0x80, 0xe9, 0x94]) == "“€é”"
  expect parse(body, address).title == "caf\u{fffd}"
  expect parse(body, address, "text/xml; charset=koi8-r") fails Unreadable.unknown_encoding
  expect parse("\u{feff}<feed><title>café</title></feed>", address).title == "café"
}

test "a feed that declares Latin-1 is read so, though its server calls everything UTF-8" {
  body = concat([`<?xml encoding="ISO-8859-1"?><feed><title>caf`, [u8(0xe9)], "</title></feed>"])
  expect parse(body, address, "text/xml; charset=utf-8").title == "café"
}

test "a feed's text is read as it was written, however its encoding is named, and wherever" {
  name = each("ISO-8859-1", "iso_8859-1", "latin1", "Latin-1", "windows-1252", "cp1252", "us-ascii")
  (content_type, declared) = each(
    ("text/xml; charset={name}", ""),
    ("text/xml;Charset=\"{name}\"", `encoding="UTF-8"`),
    ("text/xml", "encoding='{name}'"),
    ("text/xml", "encoding = \"{name}\""),
    ("text/xml; charset=UTF-8", "encoding='{name}'"),
    ("text/xml; charset=utf8", "encoding='{name}'"),
  )

  title = each(concat(["caf", [u8(0xe9)]]), copy "café".bytes)
  body = concat(["<?xml version='1.0' {declared}?><feed><title>", title, "</title></feed>"])
  expect parse(body, address, content_type).title == "café"
}

test "one bad byte doesn't spoil the rest of a feed that's served as UTF-8" {
  declaration = each("", `<?xml encoding="ISO-8859-1"?>`, `<?xml encoding="utf-16"?>`)
  body = concat(["{declaration}<feed><title>déjà vu", [u8(0xe9)], "</title></feed>"])
  expect parse(body, address, "text/xml; charset=utf-8").title == "déjà vu\u{fffd}"
}

test "an error page or half a feed isn't taken for an empty feed" {
  expect parse("<html><body>Sign in</body></html>", address) fails Unreadable.not_a_feed
  expect parse("<rss></rss>", address) fails Unreadable.not_a_feed
  expect parse(rss.trim_suffix("</rss>"), address) fails Unreadable.malformed
  expect parse("", address) fails Unreadable.malformed
}

test "a fingerprint stands for the link and text, and the title if either is missing" {
  entry = Entry { id: "1", link: "a", title: "A", text: "x" }
  expect entry.fingerprint() == Entry { ..entry, id: "2", title: "B" }.fingerprint()
  expect entry.fingerprint() != Entry { ..entry, link: "b" }.fingerprint()
  expect entry.fingerprint() != Entry { ..entry, text: "y" }.fingerprint()
  for bare in [Entry { ..entry, link: "" }, Entry { ..entry, text: "" }] {
    expect bare.fingerprint() != Entry { ..bare, title: "B" }.fingerprint()
  }
}

test "a damaged feed is read or refused" (is_atom: Bool, position: u16, piece: List<u8>) {
  document = (if is_atom { atom } else { rss }).bytes
  at = Int(position) % document.size
  _ = parse(concat([document[..at], piece, document[at..]]), address) catch Unreadable(_) { return }
}

type Markup = picture | spaces | empty_paragraph | script | comment | words

fn html_of(pieces: [Markup], words: Str) -> Text {
  written = pieces.map(piece => match piece {
    :picture => "<a href='x'><img src='x.png' alt='x'></a>"
    :spaces => " &nbsp;\n"
    :empty_paragraph => "<p><br></p>"
    :script => "<script>no()</script>"
    :comment => "<!-- no -->"
    :words => "<p>{words}</p>"
  })

  "<![CDATA[{written.join("")}]]>"
}

test "an entry has the words of its full content, or else those of its description" (
  full: List<Markup>,
  short: List<Markup>,
  is_atom: Bool,
) {
  (content, description) = (html_of(full, "full"), html_of(short, "short"))
  document = if is_atom {
    "<feed><entry><summary type='html'>{description}</summary>"
      + "<content type='html'>{content}</content></entry></feed>"
  } else {
    "<rss><channel><item><description>{description}</description>"
      + "<content:encoded>{content}</content:encoded></item></channel></rss>"
  }

  (pieces, word) = if full.has(:words) { (full, "full") } else { (short, "short") }
  expect parse(document, address).entries[0].text
    == List.filled(pieces.count(piece => piece is :words), word).join(" ")
}
