// The calls that a gateway answers. PROTOCOL.md says what each one promises.
import error
import json { Json }
import system
import web
import ./fleet { Generation, Generations }

pub data GatewayApi { name: Text, client: web.Client }

// No field has a default, since a missing list of laptops would look as if none needed a token.
pub data Survey is Json { gateway: Text, generations: Generations, laptops: Map<Text, Generation> }

pub fn GatewayApi.survey(self) -> Survey {
  survey =
    @client.request("/status", web.Request { max_body: system.no_limit }).parse_json<Survey>()

  // One gateway that was listed under two names would look like two routes.
  if survey.gateway != @name {
    fail error.other("the gateway at that URL is {survey.gateway}")
  }

  survey
}

// An order is sent once, so that a claim about one of these calls is about every try.
pub fn GatewayApi.add(self, generation: Generation) -> web.SendResult {
  claim web.Http.send.calls.size <= 1

  @client.send("/generations/{generation}", web.Request { method: "PUT", effect: :once })
}

pub fn GatewayApi.retire(self, generation: Generation) -> web.SendResult {
  claim web.Http.send.calls.size <= 1

  @client.send("/generations/{generation}", web.Request { method: "DELETE", effect: :once })
}

// Either order is a write that's safe to repeat.
fn any_order() -> web.Request { web.Request { method: "PUT" } }

// Repeats an order as the client would, but stops as soon as `try_once` fails. So each try can
// check that the order is still allowed.
pub fn GatewayApi.with_retries<E>(self, try_once: fn() -> web.SendResult fails E) -> web.SendResult
    fails E {
  retry = @client.retry else return try_once()

  // web.with_retries takes a function that can't fail, and has no other way to be stopped. But it
  // never repeats an invalid request, so a made-up `:invalid` ends it at once. That result is then
  // dropped, and the failure that was set aside is passed on.
  var objection: E? = none
  sent = web.with_retries(any_order(), web.Retry { ..retry, keep_last_response: true }, () => {
    try_once() catch e {
      objection = e
      :invalid("the order was called off")
    }
  })

  if take objection is some(e) { fail e }
  sent
}

pub fn require_success(take sent: web.SendResult) { _ = sent.require_success(any_order()) }

data Connection is Json { generation: Generation }

// Returns the generation with which the gateway last let this laptop in.
pub fn GatewayApi.latest_connection(self, laptop: Str) -> Generation {
  @client.get_json<Connection>("/connection?laptop={laptop}").generation
}

data TokenRequest is Json { laptop: Text, generation: Generation }
data IssuedToken is Json { token: Text } where not token.is_empty(), "the token is empty"

pub fn GatewayApi.issue_token(self, laptop: Str, generation: Generation) -> Text {
  body = json.encode(TokenRequest { laptop, generation })
  @client.post_json<IssuedToken>("/tokens", body, effect: :repeatable).token
}
