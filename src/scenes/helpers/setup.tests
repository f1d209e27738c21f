// The companies that scenes start from, their rotation.json, and their services' troubles.
import json { Json }
import random
import server/scenarios {
  Behavior, Peers, peer_address, read_file, set_peer, set_peer_behavior, write_file,
}
import ../../main
import ./company { Company, role_of }

with scenarios
with Peers = Company {}

// Runs the scene on a simulated network, disk and clock, where its commands run the real main.
pub fn with_company(new_generation: Int, scene: fn()) {
  scenarios.run(main.main, autostart: false, () => {
    write_config(new_generation)
    write_file("keys/server", "key-of-server\n")
    for name in Peers.accepted.keys() { write_file("keys/gateway-{name}", "key-of-{name}\n") }
    scene()
  })
}

data GatewayEntry { name: Text, role: Text, url: Text }

data ConfigFile {
  new_generation: Int,
  server: Text,
  gateways: List<GatewayEntry>,
  pilot: List<Text>?,
  halt_after: Int?,
}

ConfigFile is Json { null_is_none = false }

// Replaces rotation.json. It lists all of the company's gateways, unless others are given.
pub fn write_config(
  new_generation: Int,
  pilot: List<Text>? = none,
  halt_after: Int? = none,
  gateways: List<Text>? = none,
) {
  names = gateways else Peers.accepted.keys()
  file = ConfigFile {
    new_generation,
    server: peer_address("server"),
    gateways: names.map(name => GatewayEntry {
      name,
      role: role_of(name),
      url: peer_address(name),
    }),
    pilot,
    halt_after,
  }

  write_file("rotation.json", json.encode(file))
}

// Puts a mistake in rotation.json.
pub fn spoil_config(good: Str, bad: Str) {
  text = read_file("rotation.json") else panic("with_company has written it")
  expect text.contains(good)
  write_file("rotation.json", text.replace(good, bad))
}

// The pilot's laptops, all of the company's, and those that are asleep.
pub table Cast | pilot: List<Text> | laptops: List<Text> | asleep: List<Text> {
  ann_alone    | ["ann"]           | ["ann", "bo"]       | []
  bo_alone     | ["bo"]            | ["ann", "bo"]       | []
  bo_and_ann   | ["bo", "ann"]     | ["ann", "bo", "cy"] | ["bo"]
}

// Every laptop is on generation 1, and the rotation to 2 has a pilot.
pub fn with_pilot(cast: Cast, scene: fn()) {
  Peers.order_delay_ms = 10
  for name in cast.laptops { Peers.enroll(name, is_awake: not cast.asleep.has(name)) }
  with_company(2, () => {
    write_config(2, pilot: cast.pilot)
    scene()
  })
}

// These laptops' new VPN tokens never work.
pub fn with_bad_tokens(names: [Text], halt_after: Int, scene: fn()) {
  Peers.order_delay_ms = 10
  for name in names {
    Peers.enroll(name, is_awake: true)
    Peers.laptops[name].fails_at = "vpn"
  }

  with_company(2, () => {
    write_config(2, halt_after: halt_after)
    scene()
  })
}

// Every gateway accepts 1 and 2. Ann is awake and on 2, and bo is asleep and on 1.
pub fn with_bo_behind(scene: fn()) {
  Peers.order_delay_ms = 10
  Peers.accept_everywhere([1, 2])
  Peers.enroll("ann", is_awake: true, generation: 2)
  Peers.enroll("bo", is_awake: false)
  with_company(2, scene)
}

pub fn set_every_gateway(response: scenarios.PeerResponse) {
  for name in Peers.accepted.keys() { set_peer(name, response) }
}

pub fn set_every_service(response: scenarios.PeerResponse) {
  set_every_gateway(response)
  set_peer("server", response)
}

// The gateway doesn't carry out an order for this generation. It says to try again in five seconds,
// or with `:stall` says nothing.
pub fn put_off_orders(
  gateway: Str,
  generation: Int,
  response: scenarios.PeerResponse = :status(503),
) {
  headers: List<(Text, Text)> = [("retry-after", "5")]
  set_peer_behavior(gateway, Behavior { path: "/generations/{generation}", response, headers })
}

// The usual gateways, for a test whose inputs are generated.
pub type GatewayName = wifi | vpn | mdm

pub fn pick<T: Copy>(edit rng: random.Rng, items: [T]) -> T { items[rng.below(items.size)] }
