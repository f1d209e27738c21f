// Reads rotation.json and the keys beside it.
import error
import json { Json }
import settings
import web
import client/credential_file
import ./fleet { Fleet, Gateway, Generation, Pilot, Role }
import ./gateway_api { GatewayApi }
import ./server_api { ServerApi }

const call_timeout = 10s

// This covers all of a call's tries, and any waits that the service asks for between them.
pub const max_call_time = 30s

const name_characters = ascii_set_where(c => c is 'a'..='z' | 'A'..='Z' | '0'..='9' | '-' | '_')

// The name is also part of its key's file name.
type GatewayName = Text
  where it.size > 0 and it.bytes.all(c => name_characters.has(c)),
    "must be letters, digits, - and _"

data GatewayEntry { name: GatewayName, role: Role, url: Setting }

type PilotLaptops = List<Text>
  where it.size > 0 and Set.of(it).size == it.size, "must list one or more different laptops"

type RowLength = Int where it >= 1

data ConfigFile {
  new_generation: Generation,
  server: Setting,
  gateways: List<GatewayEntry>,
  pilot: PilotLaptops?,
  halt_after: RowLength?,
}

ConfigFile is Json { null_is_none = false }

pub data Config {
  new_generation: Generation,
  server: ServerApi,
  gateways: List<GatewayApi>,
  halt_after: Int?,
  // The gateways, before any has been surveyed.
  fleet: Fleet,
}

pub fn load() -> Config {
  file = settings.load(() => settings.read_json<ConfigFile>("rotation.json"))
  if not file.gateways.any(entry => entry.role is :management)
      or file.gateways.all(entry => entry.role is :management) {
    fail error.other(
      "rotation.json needs a management gateway, and a wireless or remote_access one"
    )
  }

  pilot =
    file.pilot.map(laptops => Pilot { laptops: Set.of(laptops), generation: file.new_generation })
  var gateways = List<GatewayApi>(), fleet = Fleet { gateways: Map(), pilot }
  for entry in file.gateways {
    if fleet.gateways.has(entry.name) { fail error.other("rotation.json lists {entry.name} twice") }
    fleet.gateways[entry.name] = Gateway { role: entry.role }
    gateways.push(GatewayApi {
      name: entry.name,
      client: connect(entry.url, "gateway-{entry.name}"),
    })
  }

  server = ServerApi { client: connect(file.server, "server") }
  Config {
    new_generation: file.new_generation,
    server,
    gateways,
    halt_after: file.halt_after,
    fleet,
  }
}

fn connect(address: Setting, service: Str) -> web.Client {
  url = settings.parse_url(address) else fail error.other("{service} needs an http or https URL")
  auth = credential_file.read("keys/{service}", url, :bearer) catch e {
    fail error.other("can't use keys/{service}: {e}")
  }

  web.Client {
    site: web.site(url),
    auth,
    timeout: call_timeout,
    retry: web.Retry { max_attempts: 3, time_limit: max_call_time },
  }
}
