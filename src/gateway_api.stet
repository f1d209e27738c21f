// The calls that a gateway answers. PROTOCOL.md says what each one promises.
import error
import json { Json }
import system
import web
import ./fleet { Generation, Generations }

pub data GatewayApi { name: Text, client: web.Client }

// No field has a default, since a missing list of laptops would look as if none needed a token.
pub data Survey is Json { gateway: Text, generations: Generations, laptops: Map<Text, Generation> }

pub fn GatewayApi.survey(self) -> Survey {
  survey =
    @client.request("/status", web.Request { max_body: system.no_limit }).parse_json<Survey>()

  // One gateway that was listed under two names would look like two routes.
  if survey.gateway != @name {
    fail error.other("the gateway at that URL is {survey.gateway}")
  }

  survey
}

// An order is sent once, so that a claim about one of these calls is about every try.
pub fn GatewayApi.add(self, generation: Generation) {
  claim web.Http.send.calls.size <= 1

  _ = @client.request("/generations/{generation}", web.Request { method: "PUT" })
}

pub fn GatewayApi.retire(self, generation: Generation) {
  claim web.Http.send.calls.size <= 1

  _ = @client.request("/generations/{generation}", web.Request { method: "DELETE" })
}

data Connection is Json { generation: Generation }

// Returns the generation with which the gateway last let this laptop in.
pub fn GatewayApi.latest_connection(self, laptop: Str) -> Generation {
  @client.get_json<Connection>("/connection?laptop={laptop}").generation
}

data TokenRequest is Json { laptop: Text, generation: Generation }
data IssuedToken is Json { token: Text } where not token.is_empty(), "the token is empty"

pub fn GatewayApi.issue_token(self, laptop: Str, generation: Generation) -> Text {
  body = json.encode(TokenRequest { laptop, generation })
  @client.post_json<IssuedToken>("/tokens", body, effect: :repeatable).token
}
