const sample = `<?xml version="1.0"?><!DOCTYPE a [<!ENTITY e "x">]><!-- <b> -->`
  + `<a k = 'v>&amp;' bare n=1><a>in</a><b/><c><![CDATA[</c>&lt;]]></c ></a>`

test "elements, attributes and CDATA" {
  element = root(sample)
  expect element.attribute("k") == "v>&" and element.attribute("n") == "1"
  expect element.attribute("other") is none
  expect element.children().map(child => "{child.name}={child.text()}")
    == ["a=in", "b=", "c=</c>&lt;"]
}

test "the usual mistakes in a feed's text are forgiven" {
  expect root("<a>R&D&nbsp;&#233; 1 < 2<br>?x=1&copy=2</a>").text()
    == "R&D\u{a0}é 1 < 2<br>?x=1&copy=2"
}

test "a document that's cut off anywhere is refused" {
  expect root(sample[..each(0..sample.size)]) fails Malformed {}
}

test "deep nesting needs no stack" {
  expect root("<a>".repeat(100_000) + "</a>".repeat(100_000)).children().size == 1
}

test "damaged input is read or refused" (position: u8, piece: Text) {
  at = Int(position) % sample.size
  document = sample[..at] + piece + sample[at..]
  _ = root(document).children().map(child => child.text()) catch Malformed(_) { return }
}
