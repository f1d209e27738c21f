import web
import ./fleet { Gateway }

fn client() -> web.Client { web.Client { site: web.site("https://example.com") } }

fn on(generation: Int) -> web.SendResult { web.reply(200, "\{\"generation\": {generation}\}") }

// Switches ann's wireless to generation 2, with these replies, and counts the calls too.
fn switch_with(take replies: List<web.SendResult>) -> (Outcome?, Int) {
  var http = web.FakeHttp { replies }
  outcome: Outcome? = with Http = edit http {
    switch(
      ServerApi { client: client() },
      GatewayApi { name: "wifi", client: client() },
      [1, 2],
      "ann",
      2,
    ) catch _ {
      none
    }
  }

  (outcome, http.sent.size)
}

test "the gateway's word decides whether a switch counts, and not the laptop's" {
  token = web.reply(200, `{"token": "t"}`)
  laptop_says = web.reply(each(200, 503))
  expect switch_with([on(1), token, web.reply(200), laptop_says, on(2)]) == (:switched, 5)
  expect switch_with([on(1), token, web.reply(200), laptop_says, on(1)]) == (none, 5)
}

test "a laptop is refused only if the server says that it tried, and the gateway shows it behind" {
  (laptop_says, seen) = (each<u16>(200, 503), each<Int?>(1, 3, none))
  gateway_says = if seen is some(generation) { on(generation) } else { web.reply(403) }
  var http = web.FakeHttp {
    replies: [
      on(1),
      web.reply(200, `{"token": "t"}`),
      web.reply(200),
      web.reply(laptop_says),
      gateway_says,
    ],
  }

  is_refused = with Http = edit http {
    _ = switch(
      ServerApi { client: client() },
      GatewayApi { name: "wifi", client: client() },
      [1, 2],
      "ann",
      2,
    )
    false
  } catch e {
    e is Refused(_)
  }

  expect is_refused == (laptop_says == 200 and seen == 1)
}

test "a laptop that couldn't keep its way back isn't told to connect" {
  expect switch_with([on(1), web.reply(200, `{"token": "t"}`), web.reply(409)]) == (none, 3)
}

test "a token that already works is left alone" {
  expect switch_with([on(2)]) == (:already_switched, 1)
}

test "a laptop moves to the newest generation that its gateway accepts" {
  laptops = Frozen.of(Map<Text, Generation>.of_pairs([("ann", 1), ("bo", 2), ("cy", 0)]))
  wifi = Gateway { role: :wireless, contact: :current, accepted: [1, 2], laptops }
  var fleet = Fleet { gateways: Map.of_pairs([("wifi", wifi)]) }
  expect destination(fleet, "wifi", each("ann", "cy"), each(2, 3)) == 2
  expect destination(fleet, "wifi", each("bo", "stranger"), 3) is none
  expect destination(fleet, "wifi", "ann", 1) is none

  fleet.records.write_offs["ann"] = "stolen"
  expect destination(fleet, "wifi", "ann", 2) is none
}
