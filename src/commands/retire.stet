// The retire command. retiring.stet has the rule that it goes by.
import io
import system
import web
import ../board { Board, Findings }
import ../config { Config }
import ../exits
import ../fleet { Fleet, Generation, ReasonToStay }
import ../gateway_api { GatewayApi }
import ../records { Records }
import ../retiring { Obstacle }
import ../store
import ../switching

// The records have an order that's newer than the gateways' answers. Laptops may have moved off its
// generation since, so the answers no longer show their routes, and the command starts again.
data Overtaken {}

pub fn execute(setup: Config, name: Str, generation: Generation) -> u8 {
  // The only order is for the generation and the gateway that were named.
  claim before GatewayApi.retire(told, retired) { told.name == name and retired == generation }
  claim before retire_now(_, _, target) { target == setup.new_generation }
  claim never uses GatewayApi.add
  claim never uses switching.switch
  claim if succeeds and result == 0 {
    last one_round(_, asked, gone) returned 0 and asked == name and gone == generation
  }

  with Board = Findings { latest: Frozen.of(setup.fleet) } {
    loop {
      exit_code = one_round(setup, name, generation) catch Overtaken(_) { continue }
      return exit_code
    }
  }
}

// Asks the gateways, gives the order if it's needed and allowed, and returns the exit code.
fn one_round(setup: Config, name: Str, generation: Generation) -> u8 {
  // Success means just that the gateway's last answer has a later generation, and not this one.
  claim if succeeds {
    last Board.fleet returned known
      and (result == 0)
        == (known.gateways.get(name) is some(asked)
          and asked.contact is not :unknown
          and not asked.accepted.has(generation)
          and any later in asked.accepted { later > generation })
  }

  gateway =
    setup.gateways.first_where(other => other.name == name) else panic("main has checked the name")
  Board.set_records(store.load())
  board.survey_all([gateway])
  if Board.fleet().gateways[name].accepted.has(generation) {
    // The others show which routes are spare. They may be slow, so this one is then asked again.
    board.survey_all(setup.gateways.filter(other => other.name != name))
    board.survey_all([gateway])
  }

  if retiring.is_gone(Board.fleet().gateways[name], generation) { return 0 }
  obstacle: Obstacle? = {
    retire_now(gateway, generation, setup.new_generation)
    none
  } catch Obstacle(found) {
    found
  }

  known = Board.fleet()
  if retiring.is_gone(known.gateways[name], generation) { return 0 }
  if obstacle is some(found) {
    Log.line("rotate: can't retire generation {generation} at {name}:")
    for line in obstacle_lines(found, known, name, generation) { Log.line("  {line}") }
  } else {
    has_answered = known.gateways[name].contact is :current
    why: LogLine = if has_answered { "hasn't done so" } else { "hasn't answered since" }
    Log.line("rotate: {name} was ordered to retire generation {generation}, but {why}; try again")
  }

  exits.unfinished
}

// Whether a decision is given the gateways' latest answers, and the records that were last read.
spec fn is_up_to_date(given: Fleet) -> Bool {
  last store.load returned loaded
    and identical(given.records, loaded)
    and last Board.fleet returned known
    and identical(given.gateways, known.gateways)
    and identical(given.pilot, known.pilot)
}

// Saves the order and sends it, or fails with the obstacle that stops it. Only a survey can show
// that it was obeyed, so a call that fails is just logged, and the gateway is asked again.
fn retire_now(gateway: GatewayApi, generation: Generation, new_generation: Generation) {
  // Every decision is about this order, and is up to date. The first is made under the records'
  // lock.
  claim before store.load { io.lock returned _ }
  claim before retiring.order(given, name, decided, target, _) {
    name == gateway.name
      and decided == generation
      and target == new_generation
      and is_up_to_date(given)
  }

  claim before retiring.obstacle(given, name, decided, target) {
    name == gateway.name
      and decided == generation
      and target == new_generation
      and is_up_to_date(given)
  }

  // Nothing is saved but that order.
  claim before store.save(written) {
    last store.load returned loaded
      and identical(written, Records { ..loaded, retirements: written.retirements })
      and every order in written.retirements {
        loaded.retirements.has(order)
          or (order.gateway == gateway.name and order.generation == generation)
      }
  }

  // The gateway is told to retire only what was decided on and saved.
  claim before GatewayApi.retire(told, retired) {
    told.name == gateway.name
      and retired == generation
      and retiring.order returned _
      and last store.save(written) returned _
      and written.has_retirement(told.name, retired)
  }

  store.update((edit saved) => {
    var fleet = adopt_records(saved)
    retiring.order(edit fleet, gateway.name, generation, new_generation, Clock.now())
    saved = fleet.records

    // Its own order doesn't overtake it.
    Board.set_records(saved)
  })

  sent = gateway.with_retries(
    () => try_retiring_now(gateway, generation, new_generation)
  ) catch Obstacle(obstacle) {
    // An earlier try may have been carried out.
    board.survey_all([gateway])
    fail obstacle
  }

  gateway_api.require_success(sent) catch e { board.log(gateway.name, "{e}") }
  board.survey_all([gateway])
}

fn try_retiring_now(
  gateway: GatewayApi,
  generation: Generation,
  new_generation: Generation,
) -> web.SendResult {
  // Each try is decided afresh, on its own reading of the records.
  claim before retiring.obstacle { store.load returned _ }
  claim before GatewayApi.retire {
    GatewayApi.retire never called and last retiring.obstacle returned none
  }

  fleet = adopt_records(store.load())
  if retiring.obstacle(fleet, gateway.name, generation, new_generation) is some(obstacle) {
    fail obstacle
  }

  gateway.retire(generation)
}

// Returns the gateways' latest answers with these records, unless the records have overtaken them.
fn adopt_records(saved: Records) -> Fleet {
  known = Board.fleet()
  if saved.retirements != known.records.retirements { fail Overtaken {} }

  // An obstacle is explained from the records in which it was found.
  Board.set_records(saved)
  Fleet { ..known, records: saved }
}

// Says what's in the way, and what the operator can do about it.
fn obstacle_lines(
  obstacle: Obstacle,
  fleet: Fleet,
  name: Str,
  generation: Generation,
) -> List<LogLine> {
  match obstacle {
    :silent => ["Gateway {name} didn't answer. Try again when it does."]
    :not_older_of_two => if fleet.gateways[name].accepted.has(generation) {
      ["That's the newest generation that it accepts. A run has to add a later one first."]
    } else {
      ["It accepts neither that generation nor a later one. Check the number."]
    }
    :ahead => ["It's past the new_generation in rotation.json, so it is left alone."]
    :halted(reason) => ["Gateway {name} is halted ({reason}). Resume it first."]
    :routes(at_risk, spare_ones_stay) => {
      var lines = List<LogLine>()
      if spare_ones_stay is some(reason) { lines.push(spare_route_line(fleet, name, reason)) }
      if not at_risk.is_empty() { lines.append(last_route_lines(fleet, name, at_risk)) }
      lines
    }
  }
}

fn spare_route_line(fleet: Fleet, name: Str, reason: ReasonToStay) -> LogLine {
  remedy: Text = match reason {
    :halt => "Resume {fleet.gateways.keys().filter(other => fleet.is_halted(other)).join(", ")}"
    :pilot if fleet.pilot_stage(name) is :never_released(generation) =>
      "Put new_generation back to {generation} and release it"
    :pilot => "Release it"
    :untried => "Have a run switch one"
  }

  system.unquoted_line("Its spare routes stay, since {reason.words}. {remedy} first.")
}

fn last_route_lines(fleet: Fleet, name: Str, at_risk: [Text]) -> List<LogLine> {
  var lines = List<LogLine>()
  for other, gateway in fleet.gateways {
    if other == name { continue }
    if gateway.contact is not :current {
      lines.push("No route counts through {other}, which didn't answer.")
    }

    for generation in gateway.accepted {
      if fleet.records.has_retirement(other, generation) {
        lines.push(
          "No route counts on generation {generation} at {other}, which may be retired at any moment."
        )
      }
    }
  }

  lines.push(
    "These laptops have no other route to management. Have a run switch them, or write them off:"
  )
  for laptop in at_risk.sorted() { lines.push("  {laptop}") }
  lines
}
