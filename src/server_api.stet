// The calls that reach laptops through the management server. PROTOCOL.md says what each promises.
import json { Json }
import system
import web

pub data ServerApi { client: web.Client }

data Awake is Json { laptops: Set<Text> }

pub fn ServerApi.awake_laptops(self) -> Set<Text> {
  @client.request("/awake", web.Request { max_body: system.no_limit }).parse_json<Awake>().laptops
}
