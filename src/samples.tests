// Sample text for the other tests.

// Returns `count` different words, each of which begins with `stem`.
pub fn prose(stem: Str, count: Size = 200) -> Text {
  List.filled_by(count, at => "{stem}{at}").join(" ")
}
