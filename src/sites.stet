// Many blogs share a hosting site, which counts our requests to all of them together.
import url

// Returns a name that's the same for ann.blogs.example and bob.blogs.example.
pub fn site_of(address: Str) -> Text {
  parts = url.parse(address) else return address
  host = parts.normalized_host() else return address
  labels = host.split('.').list()
  if host.starts_with("[") or labels.all(label => label.to_u64() is not none) {
    return if parts.port is some(port) { "{host}:{port}" } else { host }
  }

  // Without the list of public suffixes, this covers the likes of co.uk and com.au.
  has_long_suffix = labels.last_items(2) is [second, country]
    and country.size == 2
    and second is "ac" | "co" | "com" | "edu" | "gov" | "ne" | "net" | "or" | "org"
  labels.last_items(if has_long_suffix { 3 } else { 2 }).join(".")
}

expect site_of("https://ann.Blogs.example/feed") == "blogs.example"
expect site_of("http://blogs.example/bob/feed") == "blogs.example"
expect site_of("https://www.paper.co.uk/rss") == "paper.co.uk"
expect site_of("http://10.0.0.1:81/a") == "10.0.0.1:81"
