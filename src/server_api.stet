// The calls that reach laptops through the management server. PROTOCOL.md says what each promises.
import json { Json }
import system
import web
import ./fleet { Generation }

pub data ServerApi { client: web.Client }

// A Set here would refuse the whole reply for one repeated name.
data Awake is Json { laptops: List<Text> }

pub fn ServerApi.awake_laptops(self) -> Set<Text> {
  reply = @client.request("/awake", web.Request { max_body: system.no_limit })
  Set.of(reply.parse_json<Awake>().laptops)
}

// The client doesn't retry the calls below. They mostly fail because the laptop has gone to sleep,
// and the time is better spent on one that's awake.

data Install is Json {
  laptop: Text,
  gateway: Text,
  generation: Generation,
  token: Text,
  keep: Generation,
}

// Gives the laptop a token beside the one of generation `keep`, which is its way back.
pub fn ServerApi.install(
  self,
  laptop: Str,
  gateway: Str,
  generation: Generation,
  token: Str,
  keep: Generation,
) {
  _ = @client.post("/install", :json(json.encode(Install {
    laptop,
    gateway,
    generation,
    token,
    keep,
  })))
}

data Connect is Json { laptop: Text, gateway: Text, generation: Generation }

// Has the laptop try that token. If it's refused, the laptop goes back to the one that it kept.
pub fn ServerApi.connect(self, laptop: Str, gateway: Str, generation: Generation) {
  _ = @client.post("/connect", :json(json.encode(Connect { laptop, gateway, generation })))
}
