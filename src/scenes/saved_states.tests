// State files as earlier builds wrote them.
import server/scenarios { write_file }
import ../main { FeedSettings, Settings, with_settings }

// The program saved this before it had a shelf. Three stories are waiting.
pub const state_before_the_shelf: List<Text> = [
  `{"known":{"https://ann.blogs.example/feed":{"name":"Ann's Kitchen",`,
  `"validators":{"etag":"\"65399ae325026e9e1be26047937d3207\""},`,
  `"schedule":{"last_asked":"2026-12-28","pace":7,"wait":7,`,
  `"posting_days":["2026-11-10","2026-11-11","2026-11-13","2026-11-14"]},`,
  `"past":{"records":[`,
  `{"id":"4","link":"","title":"","published":"2026-11-14T12:00:00.000Z",`,
  `"latest":"bead8b66952438727a45527ea1ab9254","reported":"bead8b66952438727a45527ea1ab9254",`,
  `"reported_wording":"The oven is mended."},`,
  `{"id":"3","link":"https://ann.blogs.example/rye","title":"Rye bread","published":"2026-11-13T12:00:00.000Z",`,
  `"latest":"31d0a58980a93d2558cccd1a97f2a546","reported":"31d0a58980a93d2558cccd1a97f2a546",`,
  `"reported_wording":"Start the night before."},`,
  `{"id":"1","link":"https://ann.blogs.example/sourdough","title":"Sourdough","published":"2026-11-11T12:00:00.000Z",`,
  `"latest":"3b52efd1003bb17456eb91dbe95ef99c","reported":"3b52efd1003bb17456eb91dbe95ef99c",`,
  `"reported_wording":"Feed the starter and wait. Update: bake it for ten minutes longer."},`,
  `{"id":"2","link":"https://ann.blogs.example/oatcakes","title":"Oatcakes","published":"2026-11-10T12:00:00.000Z",`,
  `"latest":"7fd39d95eb46c40c291f30aebc19afe6","reported":"7fd39d95eb46c40c291f30aebc19afe6",`,
  `"reported_wording":"Roll them thin."}],`,
  `"longest_listing":4}}},`,
  `"followed":["https://ann.blogs.example/feed"],"unfollowed":[],"paused_until":{},"left_since":{},`,
  `"queue":{"waiting":[`,
  `{"fingerprint":"3b52efd1003bb17456eb91dbe95ef99c","title":"Sourdough",`,
  `"link":"https://ann.blogs.example/sourdough","source":"Ann's Kitchen",`,
  `"topic":"Other","excerpt":"Feed the starter and wait. Update: bake it for ten minutes longer.",`,
  `"revision":{"added":"Update: bake it for ten minutes longer"}},`,
  `{"fingerprint":"31d0a58980a93d2558cccd1a97f2a546","title":"Rye bread",`,
  `"link":"https://ann.blogs.example/rye","source":"Ann's Kitchen",`,
  `"topic":"Other","excerpt":"Start the night before."},`,
  `{"fingerprint":"bead8b66952438727a45527ea1ab9254","title":"","link":"","source":"Ann's Kitchen",`,
  `"topic":"Other","excerpt":"The oven is mended."}],`,
  `"tickets":{"8acc7214b83996ae34ec35aee4a224bc":0,"7fd39d95eb46c40c291f30aebc19afe6":1,`,
  `"3b52efd1003bb17456eb91dbe95ef99c":2,"31d0a58980a93d2558cccd1a97f2a546":3,`,
  `"bead8b66952438727a45527ea1ab9254":4},`,
  `"called":2},`,
  `"digests_made":2,"last_delivered":2}`,
]

pub fn with_state_before_the_shelf(scene: fn()) {
  with_settings(
    Settings { feeds: [FeedSettings { url: "https://ann.blogs.example/feed" }] },
    () => {
      write_file("digest-state/state.json", state_before_the_shelf.join(""))
      scene()
    },
  )
}

pub const state_after_two_digests = `{"known":{},"followed":[],"unfollowed":[],"paused_until":{},`
  + `"left_since":{},"queue":{"waiting":[],"tickets":{},"called":0,`
  + `"shelf":{"bundles":[],"numbers":{},"last_number":0}},`
  + `"digests_made":2,"last_delivered":2,"last_shelving_told":0}`

// A new episode is waiting, whose twin is hidden, and so is a revision that has been touched up.
// Bob's feed is failing.
pub const state_with_edits: List<Text> = [
  `{"known":{"https://ann.blogs.example/feed":{"name":"Ann's Kitchen",`,
  `"validators":{"etag":"\"fd656ca28afdd742f2ecd409a7cdcabc\""},`,
  `"schedule":{"last_asked":"2026-11-18","pace":2,"wait":2,"posting_days":["2026-10-26",`,
  `"2026-10-30","2026-11-02","2026-11-09","2026-11-10"]},`,
  `"past":{"records":[{"id":"5","link":"https://ann.blogs.example/scones","title":"Scones",`,
  `"published":"2026-10-26T12:00:00.000Z","is_picture":false,`,
  `"latest":"fd7463d7e5e93f61928be7f002e68987","reported":"fd7463d7e5e93f61928be7f002e68987",`,
  `"reported_wording":"Keep the butter cold.","told":[],"is_undone":false,"is_twin":false},`,
  `{"id":"4","link":"https://ann.blogs.example/show","title":"Episode 2",`,
  `"published":"2026-11-10T12:00:00.000Z","is_picture":false,`,
  `"latest":"ab2638d4ebe821ca03a035b7d3dd4e09","reported":"ab2638d4ebe821ca03a035b7d3dd4e09",`,
  `"reported_wording":"Show notes to come.","told":[],"is_undone":false,"is_twin":true},`,
  `{"id":"3","link":"https://ann.blogs.example/show","title":"Episode 1",`,
  `"published":"2026-11-09T12:00:00.000Z","is_picture":false,`,
  `"latest":"ab2638d4ebe821ca03a035b7d3dd4e09","reported":"ab2638d4ebe821ca03a035b7d3dd4e09",`,
  `"reported_wording":"Show notes to come.","told":[],"is_undone":false,"is_twin":false},`,
  `{"id":"2","link":"https://ann.blogs.example/oatcakes","title":"Oatcakes",`,
  `"published":"2026-10-30T12:00:00.000Z","is_picture":false,`,
  `"latest":"7fd39d95eb46c40c291f30aebc19afe6","reported":"7fd39d95eb46c40c291f30aebc19afe6",`,
  `"reported_wording":"Roll them thin.","told":[],"is_undone":false,"is_twin":false},`,
  `{"id":"1","link":"https://ann.blogs.example/recall","title":"Recall",`,
  `"published":"2026-11-02T12:00:00.000Z","is_picture":false,`,
  `"latest":"a677a19c338e3b2acbf08da50d57db01","reported":"2028ac144056bbdcf64e90faf1f1c7fb",`,
  `"reported_wording":"The flour recall covers one batch. Update: throw away batch 1234 too.",`,
  `"touched_up_wording":"The flour recall covers one batch. Update: throw away batch 1243 too.",`,
  `"told":[{"fingerprint":"89bc6060167ba38834897f095fdc99b0",`,
  `"wording":"The flour recall covers one batch."},`,
  `{"fingerprint":"2028ac144056bbdcf64e90faf1f1c7fb",`,
  `"wording":"The flour recall covers one batch. Update: throw away batch 1234 too."}],`,
  `"revised_from":"The flour recall covers one batch.","is_undone":false,"is_twin":false}],`,
  `"longest_listing":5}},`,
  `"https://pages.example/bob/atom.xml":{"name":"https://pages.example/bob/atom.xml",`,
  `"validators":{},"schedule":{"last_asked":"2026-11-18","pace":1,"wait":8,`,
  `"trouble":{"since":"2026-11-04","reason":"the server answered 500"},"posting_days":[]},`,
  `"past":{"records":[],"longest_listing":0}}},`,
  `"followed":["https://ann.blogs.example/feed","https://pages.example/bob/atom.xml"],`,
  `"unfollowed":[],"paused_until":{},"left_since":{},`,
  `"queue":{"waiting":[{"fingerprint":"ab2638d4ebe821ca03a035b7d3dd4e09","title":"Episode 1",`,
  `"link":"https://ann.blogs.example/show","source":"Ann's Kitchen","topic":"Other",`,
  `"excerpt":"Show notes to come.","day":"2026-11-09","id":"3",`,
  `"published":"2026-11-09T12:00:00.000Z"},`,
  `{"fingerprint":"a677a19c338e3b2acbf08da50d57db01","title":"Recall",`,
  `"link":"https://ann.blogs.example/recall","source":"Ann's Kitchen","topic":"Other",`,
  `"excerpt":"The flour recall covers one batch. Update: throw away batch 1243 too.",`,
  `"revision":{"added":"Update: throw away batch 1243 too"},"day":"2026-11-11",`,
  `"original":"2028ac144056bbdcf64e90faf1f1c7fb","id":"1",`,
  `"published":"2026-11-02T12:00:00.000Z"}],`,
  `"tickets":{"89bc6060167ba38834897f095fdc99b0":0,"7fd39d95eb46c40c291f30aebc19afe6":1,`,
  `"fd7463d7e5e93f61928be7f002e68987":2,"ab2638d4ebe821ca03a035b7d3dd4e09":3,`,
  `"2028ac144056bbdcf64e90faf1f1c7fb":4,"a677a19c338e3b2acbf08da50d57db01":4},"called":3,`,
  `"shelf":{"bundles":[],"numbers":{},"last_number":2},"originals":[]},"digests_made":3,`,
  `"last_delivered":3,"last_shelving_told":2}`,
]
