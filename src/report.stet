// Words the report. Laptops' names come from the gateways, so each line is made safe to print.
import printf
import ./board { Problems }
import ./fleet { Fleet, Gateway, Generation, SpareRoutes }

pub data Report {
  fleet: Fleet,
  new_generation: Generation,
  spare_routes: SpareRoutes,
  // This is none if the management server didn't answer.
  awake: Set<Text>?,
  problems: Problems,
}

pub fn Report.text(self) -> Text {
  var lines = List<Text>()
  for name, gateway in @fleet.gateways { lines.append(@gateway_lines(name, gateway)) }
  for laptop, reason in @fleet.records.write_offs {
    lines.push("Written off: {laptop}: {reason}{@write_off_warning(laptop)}")
  }

  lines.push(@last_line())
  lines.map(line => "{printf.replace_control_chars(line)}\n").join("")
}

fn Report.write_off_warning(self, laptop: Str) -> Text {
  if @fleet.is_stranger(laptop) { return " (no gateway has listed this laptop)" }
  open = @fleet.gateways_open_to(laptop)
  if open.is_empty() { "" } else { " (still accepted at {open.join(", ")})" }
}

fn Report.last_line(self) -> Text {
  if not @fleet.has_retired_all(@new_generation) { return "The rotation is unfinished." }
  locked_out = @fleet.locked_out()
  if locked_out.is_empty() { return "Every old generation is retired." }
  laptops_have = locked_out.size.with_noun("laptop has", "laptops have")
  "Every old generation is retired, but {laptops_have} no route to management."
}

fn Report.gateway_lines(self, name: Str, gateway: Gateway) -> List<Text> {
  accepted = match gateway.accepted {
    [only] => "generation {only}"
    [older, newer] => "generations {older} and {newer}"
    else => "no generation"
  }

  var lines: List<Text> = match gateway.contact {
    :current => ["{name} accepts {accepted}."]
    :stale => ["{name} didn't answer. When it last did, it accepted {accepted}."]
    :unknown => ["{name} didn't answer."]
  }

  if @fleet.records.halts.get(name) is some(reason) { lines.push("  Halted: {reason}") }
  if gateway.contact is :unknown { return lines }
  if @pilot_line(name) is some(line) { lines.push(line) }

  for order in @fleet.records.retirements {
    if order.gateway != name { continue }
    outcome = if gateway.accepted.has(order.generation) {
      "may be retired at any moment"
    } else {
      "is retired"
    }

    lines.push("  Generation {order.generation} {outcome} (ordered at {order.ordered_at}).")
  }

  if gateway.is_ahead_of(@new_generation) {
    lines.push("  It is already past generation {@new_generation}, so it is left alone.")
    return lines
  }

  if not gateway.accepted.has(@new_generation) {
    lines.push(match gateway.accepted {
      [older, _] =>
        "  Generation {@new_generation} has no room until generation {older} is retired."
      _ if @fleet.would_hide_way_back(name, @new_generation) =>
        "  Generation {@new_generation} can't be added while a laptop is listed on a later one."
      else => "  Generation {@new_generation} hasn't been added."
    })
  }

  for generation in gateway.accepted {
    if generation == @new_generation { continue }
    lines.append(@keeper_lines(name, generation))
    lines.append(@spare_route_lines(name, generation))
  }

  stranded = @fleet.stranded(name)
  if not stranded.is_empty() {
    lines.push(
      "  It no longer accepts the token of {stranded.size.with_noun("laptop", "laptops")}:"
    )
    lines.append(@laptop_lines(name, stranded))
  }

  lines
}

fn Report.pilot_line(self, name: Str) -> Text? {
  pilot = try @fleet.pilot
  match @fleet.pilot_stage(name) {
    :outside => none
    :unsaved | :under_way => {
      (switched, others) = @fleet.pilot_progress(name, pilot)
      "  In its pilot. Switched: {names_or_none(switched)}. Not switched: {names_or_none(others)}."
    }
    :never_released(generation) =>
      "  Generation {generation} was never released, so no laptop is moved to it."
  }
}

fn names_or_none(laptops: [Text]) -> Text {
  if laptops.is_empty() { "none" } else { laptops.join(", ") }
}

fn Report.keeper_lines(self, name: Str, generation: Generation) -> List<Text> {
  keepers = @fleet.keepers(name, generation, @spare_routes)
  if keepers.is_empty() { return ["  No laptop keeps generation {generation} alive."] }
  heading =
    "  Generation {generation} is kept alive by {keepers.size.with_noun("laptop", "laptops")}:"
  var lines = [heading] + @laptop_lines(name, keepers)
  if @spare_routes is :cut
      and @fleet.why_spare_routes_stay(name, generation) is some(reason)
      and keepers.any(laptop => @fleet.has_route_around(name, laptop)) {
    lines.push("  Its spare routes stay, since {reason.words}.")
  }

  lines
}

fn Report.spare_route_lines(self, name: Str, generation: Generation) -> List<Text> {
  users = @fleet.spare_users(name, generation, @spare_routes)
  if users.is_empty() { return [] }
  count = users.size.with_noun("laptop", "laptops")
  ["  Generation {generation} is also a spare route for {count}:"] + @laptop_lines(name, users)
}

fn Report.laptop_lines(self, gateway: Str, laptops: [Text]) -> List<Text> {
  laptops.sorted().map(laptop => {
    route = if @fleet.has_route_around(gateway, laptop) {
      "has another route"
    } else {
      "no other route"
    }

    key: (Text, Text) = (gateway, laptop)
    problem = if @problems.get(key) is some(why) { "; its last switch failed: {why}" } else { "" }
    "    {laptop}: {@presence(laptop)}, {route}{problem}"
  })
}

fn Report.presence(self, laptop: Str) -> Text {
  awake = @awake else return "not known to be awake"
  if awake.has(laptop) { "awake" } else { "absent" }
}
