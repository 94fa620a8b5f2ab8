{
  "feeds": [{"url": "http://127.0.0.1:8000/feed.xml", "topic": "Friends"}],
  "topics": [{"name": "Food", "keywords": ["bread", "recipe"]}]
}
