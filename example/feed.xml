<?xml version="1.0" encoding="UTF-8"?>
<rss version="2.0">
  <channel>
    <title>Ann's Kitchen</title>
    <item>
      <title>A week by the sea</title>
      <link>https://ann.blogs.example/sea</link>
      <description>It rained every day, and we'd go again.</description>
    </item>
    <item>
      <title>Rye bread</title>
      <link>https://ann.blogs.example/rye</link>
      <description>Start the night before, and don't skimp on the caraway.</description>
    </item>
  </channel>
</rss>
