// The retire command. retiring.stet has the rule that it goes by.
import io
import system
import web
import ../board { Board, Findings }
import ../config { Config }
import ../exits
import ../fleet { Fleet, Generation, ReasonToStay }
import ../gateway_api { GatewayApi }
import ../records { Records }
import ../retiring { Obstacle }
import ../store
import ../switching

pub fn execute(setup: Config, name: Str, generation: Generation) -> u8 {
  // The only order is for the generation and the gateway that were named.
  claim before GatewayApi.retire(told, retired) { told.name == name and retired == generation }
  claim before retire_now(_, _, target) { target == setup.new_generation }
  claim never uses GatewayApi.add
  claim never uses switching.switch
  claim if succeeds and result == 0 {
    last try_retiring(_, asked, gone) returned code
      and code == 0
      and asked == name
      and gone == generation
  }

  with Board = Findings { latest: Frozen.of(setup.fleet) } {
    loop {
      if try_retiring(setup, name, generation) is some(exit_code) { return exit_code }
    }
  }
}

// Returns the exit code, or none if another command has ordered a retirement meanwhile.
fn try_retiring(setup: Config, name: Str, generation: Generation) -> u8? {
  // Success means just that the gateway's last answer has a later generation, and not this one.
  claim if succeeds and result is some(exit_code) {
    last Board.fleet returned known
      and (exit_code == 0)
        == (known.gateways.get(name) is some(asked)
          and asked.contact is not :unknown
          and not asked.accepted.has(generation)
          and any later in asked.accepted { later > generation })
  }

  gateway = setup.gateways.first_where(listed => listed.name == name)
    else panic("main has checked the name")
  Board.set_records(store.load())
  board.survey_all([gateway])
  if Board.fleet().gateways[name].accepted.has(generation) {
    // The others show which routes are spare. They may be slow, so this one is then asked again.
    board.survey_all(setup.gateways.filter(other => other.name != name))
    board.survey_all([gateway])
  }

  if retiring.is_gone(Board.fleet().gateways[name], generation) { return 0 }
  refusal: Obstacle? = {
    late_refusal = retire_now(gateway, generation, setup.new_generation)
    board.survey_all([gateway])
    late_refusal
  } catch e {
    match e {
      Obstacle(obstacle) => obstacle
      Overtaken(_) => return none
      else => fail e
    }
  }

  known = Board.fleet()
  if retiring.is_gone(known.gateways[name], generation) { return 0 }
  if refusal is some(obstacle) {
    Log.line("rotate: can't retire generation {generation} at {name}:")
    for line in obstacle_lines(obstacle, known, name, generation) { Log.line("  {line}") }
  } else {
    has_answered = known.gateways[name].contact is :current
    why: LogLine = if has_answered { "hasn't done so" } else { "hasn't answered since" }
    Log.line("rotate: {name} was ordered to retire generation {generation}, but {why}; try again")
  }

  exits.unfinished
}

// The records have an order that's newer than the gateways' answers. Laptops may have moved off its
// generation since, so the answers no longer show their routes.
data Overtaken {}

// Orders the retirement that the operator named. Only a later survey can show that it was obeyed,
// so a call that fails is just logged. Fails with an obstacle if it orders nothing, and returns one
// that stops it later, when an earlier try may have been carried out.
fn retire_now(
  gateway: GatewayApi,
  generation: Generation,
  new_generation: Generation,
) -> Obstacle? {
  // Each decision is given the gateways' latest answers, and the records that were last read. The
  // first is made under their lock.
  claim before store.load { io.lock returned _ }
  claim before retiring.order(given, name, decided, target, _) {
    name == gateway.name
      and decided == generation
      and target == new_generation
      and last store.load returned loaded
      and identical(given.records, loaded)
      and last Board.fleet returned known
      and identical(given.gateways, known.gateways)
      and identical(given.pilot, known.pilot)
  }

  // Nothing is saved but that order.
  claim before store.save(written) {
    last store.load returned loaded
      and identical(written, Records { ..loaded, retirements: written.retirements })
      and every order in written.retirements {
        loaded.retirements.has(order)
          or (order.gateway == gateway.name and order.generation == generation)
      }
  }

  // The gateway is told to retire only what was decided on and saved.
  claim before GatewayApi.retire(told, retired) {
    told.name == gateway.name
      and retired == generation
      and retiring.order returned _
      and last store.save(written) returned _
      and written.has_retirement(told.name, retired)
  }

  store.update((edit saved) => {
    add_named_order(edit saved, gateway.name, generation, new_generation)

    // Its own order doesn't overtake it.
    Board.set_records(saved)
  })

  sent = gateway.with_retries(
    () => try_retiring_now(gateway, generation, new_generation)
  ) catch Obstacle(obstacle) {
    return obstacle
  }

  gateway_api.require_success(sent) catch e { board.log(gateway.name, "{e}") }
  none
}

fn try_retiring_now(
  gateway: GatewayApi,
  generation: Generation,
  new_generation: Generation,
) -> web.SendResult {
  // Each try is decided afresh, on its own reading of the records.
  claim before retiring.order { store.load returned _ }
  claim before GatewayApi.retire { GatewayApi.retire never called and retiring.order returned _ }

  var saved = store.load()
  add_named_order(edit saved, gateway.name, generation, new_generation)
  gateway.retire(generation)
}

// Puts the order in these records, or fails if they don't allow it.
fn add_named_order(
  edit saved: Records,
  name: Str,
  generation: Generation,
  new_generation: Generation,
) {
  known = Board.fleet()
  if saved.retirements != known.records.retirements { fail Overtaken {} }

  // A refusal is explained from the records that it was decided on.
  Board.set_records(saved)
  var fleet = Fleet { ..known, records: saved }
  retiring.order(edit fleet, name, generation, new_generation, Clock.now())
  saved = fleet.records
}

// Says what's in the way, and what the operator can do about it.
fn obstacle_lines(
  obstacle: Obstacle,
  fleet: Fleet,
  name: Str,
  generation: Generation,
) -> List<LogLine> {
  match obstacle {
    :silent => ["Gateway {name} didn't answer. Try again when it does."]
    :not_older_of_two => if fleet.gateways[name].accepted.has(generation) {
      ["That's the newest generation that it accepts. A run has to add a later one first."]
    } else {
      ["It accepts neither that generation nor a later one. Check the number."]
    }
    :ahead => ["It's past the new_generation in rotation.json, so it is left alone."]
    :halted(reason) => ["Gateway {name} is halted ({reason}). Resume it first."]
    :routes(at_risk, spare_ones_stay) => {
      var lines = List<LogLine>()
      if spare_ones_stay is some(reason) { lines.push(spare_route_line(fleet, name, reason)) }
      if not at_risk.is_empty() { lines.append(last_route_lines(fleet, name, at_risk)) }
      lines
    }
  }
}

fn spare_route_line(fleet: Fleet, name: Str, reason: ReasonToStay) -> LogLine {
  remedy: Text = match reason {
    :halt => "Resume {fleet.gateways.keys().filter(other => fleet.is_halted(other)).join(", ")}"
    :pilot if fleet.abandoned_generation(name) is some(abandoned) =>
      "Put new_generation back to {abandoned} and release it"
    :pilot => "Release it"
    :untried => "Have a run switch one"
  }

  system.unquoted_line("Its spare routes stay, since {reason.words}. {remedy} first.")
}

fn last_route_lines(fleet: Fleet, name: Str, at_risk: [Text]) -> List<LogLine> {
  var lines = List<LogLine>()
  for other, gateway in fleet.gateways {
    if other == name { continue }
    if gateway.contact is not :current {
      lines.push("No route counts through {other}, which didn't answer.")
    }

    for generation in gateway.accepted {
      if fleet.records.has_retirement(other, generation) {
        lines.push(
          "No route counts on generation {generation} at {other}, which may be retired at any moment."
        )
      }
    }
  }

  lines.push(
    "These laptops have no other route to management. Have a run switch them, or write them off:"
  )
  for laptop in at_risk.sorted() { lines.push("  {laptop}") }
  lines
}
