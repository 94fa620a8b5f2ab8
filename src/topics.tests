fn topic_of(title: Str, categories: List<Text> = [], feed_topic: Str? = none) -> Text {
  topics = [
    Topic { name: "Food", keywords: ["rye bread", "寿司"] },
    Topic { name: "Code", keywords: ["C++", "rust"] },
  ]
  choose(Entry { title, categories, text: "rust" }, topics, feed_topic)
}

test "keywords come first, then the feed's topic, then the entry's category" {
  expect topic_of("Rust and Rye Bread", ["Life"], "Friends") == "Food"
  expect topic_of("Hello", ["Life", "Rust"], "Friends") == "Code"
  expect topic_of("Hello", ["Life"], "Friends") == "Friends"
  expect topic_of("Hello", ["Life", "Misc"]) == "Life"
  expect topic_of("Hello") == "Other"
}

test "a keyword has to be a whole word" {
  expect topic_of("In rustic barns we trust") == "Other"
  expect topic_of("Trust (rust)") == "Code"
  expect topic_of("Vitamin C") == "Other" and topic_of("Why C++?") == "Code"
  expect topic_of("今日は寿司です") == "Food"
}

test "a Chinese keyword is found next to a Latin name" {
  phones = Topic { name: "Phones", keywords: ["手机"] }
  expect choose(Entry { title: "新iPhone手机" }, [phones], none) == "Phones"
}

test "a keyword is found wherever it's a word of its own, and never inside one" {
  (before, after) = (each("", "a ", "a", "7", "新"), each("", "!", "s", "7", "版"))
  is_set_apart = before is "" | "a " | "新" and after is "" | "!" | "版"
  expect mentions("{before}rye{after}", "rye") == is_set_apart
  expect mentions("{before}手机{after}", "手机")
}
