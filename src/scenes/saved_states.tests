// State files as earlier builds wrote them.
import server/scenarios { write_file }
import ../main { FeedSettings, Settings, with_settings }

// The program saved this before it had a shelf. Three stories are waiting.
pub const earlier_state: List<Text> = [
  `{"known":{"https://ann.blogs.example/feed":{"name":"Ann's Kitchen",`,
  `"validators":{"etag":"\"65399ae325026e9e1be26047937d3207\""},`,
  `"schedule":{"last_asked":"2026-12-28","pace":7,"wait":7,`,
  `"posting_days":["2026-11-10","2026-11-11","2026-11-13","2026-11-14"]},`,
  `"past":{"records":[`,
  `{"id":"4","link":"","title":"","published":"2026-11-14T12:00:00.000Z",`,
  `"latest":"bead8b66952438727a45527ea1ab9254","reported":"bead8b66952438727a45527ea1ab9254",`,
  `"reported_wording":"The oven is mended."},`,
  `{"id":"3","link":"https://ann.blogs.example/rye","title":"Rye bread","published":"2026-11-13T12:00:00.000Z",`,
  `"latest":"31d0a58980a93d2558cccd1a97f2a546","reported":"31d0a58980a93d2558cccd1a97f2a546",`,
  `"reported_wording":"Start the night before."},`,
  `{"id":"1","link":"https://ann.blogs.example/sourdough","title":"Sourdough","published":"2026-11-11T12:00:00.000Z",`,
  `"latest":"3b52efd1003bb17456eb91dbe95ef99c","reported":"3b52efd1003bb17456eb91dbe95ef99c",`,
  `"reported_wording":"Feed the starter and wait. Update: bake it for ten minutes longer."},`,
  `{"id":"2","link":"https://ann.blogs.example/oatcakes","title":"Oatcakes","published":"2026-11-10T12:00:00.000Z",`,
  `"latest":"7fd39d95eb46c40c291f30aebc19afe6","reported":"7fd39d95eb46c40c291f30aebc19afe6",`,
  `"reported_wording":"Roll them thin."}],`,
  `"longest_listing":4}}},`,
  `"followed":["https://ann.blogs.example/feed"],"unfollowed":[],"paused_until":{},"left_since":{},`,
  `"queue":{"waiting":[`,
  `{"fingerprint":"3b52efd1003bb17456eb91dbe95ef99c","title":"Sourdough",`,
  `"link":"https://ann.blogs.example/sourdough","source":"Ann's Kitchen",`,
  `"topic":"Other","excerpt":"Feed the starter and wait. Update: bake it for ten minutes longer.",`,
  `"revision":{"added":"Update: bake it for ten minutes longer"}},`,
  `{"fingerprint":"31d0a58980a93d2558cccd1a97f2a546","title":"Rye bread",`,
  `"link":"https://ann.blogs.example/rye","source":"Ann's Kitchen",`,
  `"topic":"Other","excerpt":"Start the night before."},`,
  `{"fingerprint":"bead8b66952438727a45527ea1ab9254","title":"","link":"","source":"Ann's Kitchen",`,
  `"topic":"Other","excerpt":"The oven is mended."}],`,
  `"tickets":{"8acc7214b83996ae34ec35aee4a224bc":0,"7fd39d95eb46c40c291f30aebc19afe6":1,`,
  `"3b52efd1003bb17456eb91dbe95ef99c":2,"31d0a58980a93d2558cccd1a97f2a546":3,`,
  `"bead8b66952438727a45527ea1ab9254":4},`,
  `"called":2},`,
  `"digests_made":2,"last_delivered":2}`,
]

pub fn with_earlier_state(scene: fn()) {
  with_settings(
    Settings { feeds: [FeedSettings { url: "https://ann.blogs.example/feed" }] },
    () => {
      write_file("digest-state/state.json", earlier_state.join(""))
      scene()
    },
  )
}

pub const state_after_two_digests = `{"known":{},"followed":[],"unfollowed":[],"paused_until":{},`
  + `"left_since":{},"queue":{"waiting":[],"tickets":{},"called":0,`
  + `"shelf":{"bundles":[],"numbers":{},"last_number":0}},`
  + `"digests_made":2,"last_delivered":2,"last_shelving_told":0}`
