// A fake company: gateways, a management server and the laptops, as PROTOCOL.md has them.
// It shares no logic with the program.
import json { Json }
import server/scenarios { FakeResponse, PeerRequest, Peers }

// The gateways that a company has, unless its test calls `set_gateways`.
pub const gateway_names: List<Text> = ["wifi", "vpn", "mdm"]

// A gateway's name starts with its kind, as in "wifi" or "mdm-2".
pub fn role_of(gateway: Str) -> Text {
  match gateway.cut('-').0 {
    "wifi" => "wireless"
    "vpn" => "remote_access"
    "mdm" => "management"
    else => panic("there's no such kind of gateway")
  }
}

pub data Laptop {
  is_awake: Bool,
  // For each gateway that it uses, the generation of its latest connection.
  connected: Map<Text, Int>,
  // Its tokens, by gateway and generation.
  tokens: Map<(Text, Int), Text>,
  // It goes to sleep after this many more orders.
  orders_left: Int? = none,
  // It can't connect to this gateway with a new token, though it says that it did.
  fails_at: Text? = none,
  // It has room for only this many tokens for each gateway.
  max_tokens: Int? = none,
}

pub shared type Company {
  pub accepted: Map<Text, List<Int>> = Map.of(gateway_names, name => (name, [1])),
  pub laptops: Map<Text, Laptop> = Map(),
  // The laptops that the test has written off.
  pub written_off: Set<Text> = Set(),
  // The laptops that had no way in when the test last called `note_lockouts`.
  pub locked_out: Set<Text> = Set(),
  // How long a laptop takes to answer an order.
  pub order_delay_ms: Int = 1000,
  // The gateways that answer an order to retire with success, and don't carry it out.
  pub stubborn: Set<Text> = Set(),
  // What a test has held back before the run began. No call may go against these.
  pub halted: Set<Text> = Set(),
  pub pilot: List<Text> = [],
  // The generation that's still for the pilot alone, at each gateway that hasn't been released.
  pub unreleased: Map<Text, Int> = Map(),
}

fn token_for(laptop: Str, gateway: Str, generation: Int) -> Text {
  "secret-{laptop}-{gateway}-{generation}"
}

pub fn Company.set_gateways(edit self, names: [Text]) {
  @accepted = Map.of(names, name => (name, [1]))
}

pub fn Company.accept_everywhere(edit self, generations: [Int]) {
  for name in @accepted.keys() { @accepted[name] = generations }
}

pub fn Company.enroll(
  edit self,
  name: Str,
  is_awake: Bool,
  gateways: [Text] = gateway_names,
  generation: Int = 1,
) {
  @laptops[name] = Laptop { is_awake, connected: Map(), tokens: Map() }
  for gateway in gateways { @link(name, gateway, generation) }
}

// Enrolls a laptop at one more gateway.
pub fn Company.link(edit self, name: Str, gateway: Str, generation: Int) {
  key: (Text, Int) = (gateway, generation)
  @laptops[name].connected[gateway] = generation
  @laptops[name].tokens[key] = token_for(name, gateway, generation)
}

pub fn Company.can_use(self, name: Str, gateway: Str) -> Bool {
  laptop = @laptops[name]
  generation = laptop.connected.get(gateway) else return false
  key: (Text, Int) = (gateway, generation)
  @accepted[gateway].has(generation)
    and laptop.tokens.get(key) == token_for(name, gateway, generation)
}

// Returns the token that would let the laptop in: its latest, or else an older one that it holds.
pub fn Company.working_token(self, name: Str, gateway: Str) -> Int? {
  laptop = @laptops[name]
  latest = try laptop.connected.get(gateway)
  @accepted[gateway]
    .filter(generation => {
      key: (Text, Int) = (gateway, generation)
      generation <= latest and laptop.tokens.get(key) == token_for(name, gateway, generation)
    })
    .max()
}

pub fn Company.can_get_in(self, name: Str, gateway: Str) -> Bool {
  @working_token(name, gateway) is not none
}

// Has the laptop connect with an older token, wherever its latest is refused.
pub fn Company.go_back(edit self, name: Str) {
  for gateway in @accepted.keys() {
    if @working_token(name, gateway) is some(older) { @laptops[name].connected[gateway] = older }
  }
}

pub fn is_route(gateways: [Text]) -> Bool {
  roles = gateways.map(gateway => role_of(gateway))
  roles.has("management") and (roles.has("wireless") or roles.has("remote_access"))
}

pub fn Company.has_route(self, name: Str, avoided: [Text] = []) -> Bool {
  is_route(@accepted.keys().filter(gateway => @can_use(name, gateway) and not avoided.has(gateway)))
}

// Whether the laptop has a route, even one that it would have to go back to.
fn Company.has_way_in(self, name: Str) -> Bool {
  is_route(@accepted.keys().filter(gateway => @can_get_in(name, gateway)))
}

// Whether any laptop can use the gateway with a later token than this.
pub fn Company.has_moved_on(self, gateway: Str, generation: Int) -> Bool {
  @laptops.any((name, laptop) => @can_use(name, gateway) and laptop.connected[gateway] > generation)
}

pub fn Company.is_in_pilot(self, gateway: Str) -> Bool {
  generation = @unreleased.get(gateway) else return false
  @accepted[gateway].has(generation) and @accepted[gateway].any(other => other < generation)
}

// The management server can't reach a laptop that has no route, even while it's awake.
pub fn Company.can_reach(self, name: Str) -> Bool { @laptops[name].is_awake and @has_route(name) }

// A laptop may have no route from the start, or be reinstated after it has lost its last.
pub fn Company.note_lockouts(edit self) {
  @locked_out = Set.of(@laptops.keys().filter(name => not @has_way_in(name)))
}

fn Company.expect_no_lockout(self) {
  for name, _ in @laptops {
    expect @has_way_in(name) or @written_off.has(name) or @locked_out.has(name)
  }
}

// Returns each laptop and gateway between which some token works.
pub fn Company.links(self) -> List<(Text, Text)> {
  var links = List<(Text, Text)>()
  for name, _ in @laptops {
    for gateway, _ in @accepted {
      if @can_get_in(name, gateway) { links.push((name, gateway)) }
    }
  }

  links
}

data Status is Json { gateway: Text, generations: List<Int>, laptops: Map<Text, Int> }
data Awake is Json { laptops: List<Text> }

pub Company is Peers {
  fn respond(edit self, request: PeerRequest) -> FakeResponse {
    if request.header("authorization") != "Bearer key-of-{request.peer}" {
      return FakeResponse { status: 401 }
    }

    if request.peer == "server" {
      @respond_as_server(request)
    } else {
      @respond_as_gateway(request)
    }
  }
}

fn Company.respond_as_gateway(edit self, request: PeerRequest) -> FakeResponse {
  gateway = request.peer
  expect not @halted.has(gateway) or request.route is ["GET", "status"]
  match request.route {
    ["GET", "status"] => {
      var laptops = Map<Text, Int>()
      for name, laptop in @laptops {
        if laptop.connected.get(gateway) is some(generation) { laptops[name] = generation }
      }

      FakeResponse {
        body: json.encode(Status { gateway, generations: @accepted[gateway], laptops }),
      }
    }
    ["PUT", "generations", number] => {
      generation = number.to_int() else panic("a generation is a number")
      @accepted[gateway].push_unique(generation)
      expect @accepted[gateway].size <= 2
      FakeResponse {}
    }
    ["DELETE", "generations", number] => {
      expect number.to_int() != @accepted[gateway].max()
      if @stubborn.has(gateway) { return FakeResponse {} }
      @accepted[gateway].retain(generation => generation != number.to_int())
      @expect_no_lockout()
      FakeResponse {}
    }
    ["GET", "connection"] => {
      FakeResponse {
        body: "\{\"generation\": {@laptops[request.query["laptop"]].connected[gateway]}\}",
      }
    }
    ["POST", "tokens"] => {
      (name, generation) = (request.text_at("laptop"), request.int_at("generation"))
      if @is_in_pilot(gateway) and @unreleased[gateway] == generation { expect @pilot.has(name) }
      token = token_for(name, gateway, generation)
      FakeResponse { body: json.object().put("token", token).finish() }
    }
    else => panic("a gateway has no such call")
  }
}

fn Company.respond_as_server(edit self, request: PeerRequest) -> FakeResponse {
  match request.route {
    ["GET", "awake"] => {
      laptops = @laptops.keys().filter(name => @can_reach(name))
      FakeResponse { body: json.encode(Awake { laptops }) }
    }
    ["POST", order] => @relay(order, request)
    else => panic("the server has no such call")
  }
}

fn Company.relay(edit self, order: Str, request: PeerRequest) -> FakeResponse {
  name = request.text_at("laptop")
  gateway = request.text_at("gateway")
  generation = request.int_at("generation")
  key: (Text, Int) = (gateway, generation)
  is_accepted = @accepted[gateway].has(generation)
  (was_usable, could_get_in) = (@can_use(name, gateway), @can_get_in(name, gateway))
  if not @can_reach(name) { return FakeResponse { status: 409 } }

  edit laptop = @laptops[name]
  if laptop.orders_left is some(count) {
    laptop.orders_left = count - 1
    laptop.is_awake = count > 1
  }

  match order {
    "install" => {
      keep = request.int_at("keep")
      way_back: (Text, Int) = (gateway, keep)

      // A refusal quotes the order, token and all, as a careless server might.
      if not laptop.tokens.has(way_back) { return FakeResponse { status: 409, body: request.body } }
      others =
        laptop.tokens.count((held, _) => held.0 == gateway and held.1 >= keep and held != key)
      if laptop.max_tokens is some(room) and others >= room { return FakeResponse { status: 409 } }
      laptop.tokens.retain((held, _) => held.0 != gateway or held.1 >= keep)
      laptop.tokens[key] = request.text_at("token")
    }
    "connect" => {
      works = is_accepted
        and laptop.tokens.get(key) == token_for(name, gateway, generation)
        and laptop.fails_at != gateway
      if works and generation > laptop.connected[gateway] { laptop.connected[gateway] = generation }
    }
    else => panic("a laptop takes no such order")
  }

  // No order costs a laptop a working link, even a spare one or one that it would have to go back
  // to.
  expect @can_use(name, gateway) or not was_usable
  expect @can_get_in(name, gateway) or not could_get_in
  @expect_no_lockout()
  FakeResponse { delay_ms: @order_delay_ms }
}
