data AwakeReply is Json { laptops: List<Text> }

// The reply picks from the names, so it may have any of them, in any order and any number of times.
test "a laptop is awake just if the server lists it" (names: List<Text>, picks: List<u8>) {
  listed: List<Text> = if names.is_empty() {
    []
  } else {
    picks.map(at => names[Int(at) % names.size])
  }

  var http = web.FakeHttp { replies: [web.reply(200, json.encode(AwakeReply { laptops: listed }))] }
  server = ServerApi { client: web.Client { site: web.site("https://example.com") } }
  with Http = edit http { expect server.awake_laptops() == Set.of(listed) }
}
