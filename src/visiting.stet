// Watches for laptops to wake, and switches several of them at once.
import system
import tasks
import ./board { Board }
import ./braking { Trial }
import ./config { Config }
import ./fleet { Fleet, Generation, PilotStage }
import ./gateway_api { GatewayApi }
import ./lineup { Lineup, Visit }
import ./records { Refusal }
import ./server_api { ServerApi }
import ./switching { Refused }

const lineup_changed = tasks.Notify.new()

shared port Line = Lineup { end_shares, awake_laptops, set_awake, set_line, start_visit, end_visit }

// Runs until it's canceled.
pub fn visit_laptops(setup: Config, poll: Duration, max_visits: Int) {
  // The server's word that a laptop is awake is acted on only with records that were read after it.
  claim before Lineup.set_awake {
    after ServerApi.awake_laptops returned _ { board.load_records returned _ }
  }

  with Line = Lineup.new(poll, share: max_visits.ceil_div(setup.gateways.size)) {
    _ = tasks.all(
      () => watch_server(setup, poll),
      () => tasks.map(setup.gateways, gateway => watch_gateway(setup, gateway.name)),
      () => end_shares_when_ready(setup, poll),
      () => tasks.workers(
        max_tasks: max_visits,
        () => lineup_changed.wait_for_item(() => Line.start_visit()),
        next => take_turn(setup, next),
      ),
    )
  }
}

fn watch_server(setup: Config, poll: Duration) {
  board.repeat("management server", poll, () => {
    awake = setup.server.awake_laptops()

    // A laptop may have been written off, or a gateway halted, while it slept.
    board.load_records()
    Line.set_awake(awake.keys())
    for gateway in setup.gateways { line_up(setup, gateway.name) }
  })
}

// When a gateway starts answering, gains a generation or is no longer held back, its switches don't
// wait for another poll.
fn watch_gateway(setup: Config, name: Str) {
  loop {
    before = stage(Board.fleet(), name)
    line_up(setup, name)
    if not board.news.wait_until(forever, () => stage(Board.fleet(), name) != before) { return }
  }
}

data Stage { newest: Generation?, is_halted: Bool, pilot: PilotStage }

fn stage(fleet: Fleet, name: Str) -> Stage {
  Stage {
    newest: fleet.gateways[name].newest(),
    is_halted: fleet.is_halted(name),
    pilot: fleet.pilot_stage(name),
  }
}

// Each gateway keeps to an equal share of the places until all are ready, or for one poll at most.
// Otherwise the first to be ready would take them all, and hold up the others if it hung.
fn end_shares_when_ready(setup: Config, poll: Duration) {
  _ = board.news.wait_until(poll, () => {
    fleet = Board.fleet()
    fleet.gateways.all(
      (name, gateway) => gateway.newest() == setup.new_generation or fleet.is_halted(name)
    )
  })

  Line.end_shares()
  lineup_changed.wake_all()
}

fn line_up(setup: Config, gateway: Str) {
  fleet = Board.fleet()
  due = Line.awake_laptops().filter_map(laptop => {
    generation = try switching.due_switch(fleet, gateway, laptop, setup.new_generation)
    Visit { gateway, laptop, generation }
  })

  Line.set_line(gateway, due, Clock.monotonic())
  lineup_changed.wake_all()
}

fn take_turn(setup: Config, turn: Visit) {
  gateway = setup.gateways.first_where(other => other.name == turn.gateway)
    else panic("only the gateways in rotation.json have a line")
  has_failed = not visit(setup, gateway, turn.laptop)
  Line.end_visit(turn, has_failed, Clock.monotonic())

  // The laptop may be next at another gateway.
  lineup_changed.wake_all()
}

// Returns false if a switch was tried, and failed.
fn visit(setup: Config, gateway: GatewayApi, laptop: Str) -> Bool {
  // Each switch is decided afresh, so one isn't begun once a write-off or a halt has been noticed.
  claim before switching.switch(_, place, accepted, who, generation) {
    who == laptop
      and last Board.fleet returned known
      and known.gateways.has(place.name)
      and accepted == known.gateways[place.name].accepted
      and not switching.is_held_back(known, place.name, who)
      and switching.destination(known, place.name, who, setup.new_generation) == generation
  }

  // Only a switch that was refused or has succeeded is a trial.
  claim before Board.add_trial(trial) {
    match trial {
      :refused(refusal, halt_after) => switching.switch failed Refused
        and refusal.gateway == gateway.name
        and refusal.laptop == laptop
        and setup.halt_after == halt_after
      :switched(name) => switching.switch returned :switched and name == gateway.name
    }
  }

  fleet = Board.fleet()
  generation =
    switching.due_switch(fleet, gateway.name, laptop, setup.new_generation) else return true
  accepted = fleet.gateways[gateway.name].accepted
  outcome = switching.switch(setup.server, gateway, accepted, laptop, generation) catch e {
    if not tasks.is_canceled() and Board.set_problem(gateway.name, laptop, "{e}") {
      board.log(gateway.name, "couldn't switch {laptop}: {e}")
    }

    if e is Refused(_) and setup.halt_after is some(halt_after) {
      add_trial(
        gateway.name,
        :refused(Refusal { gateway: gateway.name, generation, laptop }, halt_after),
      )
    }

    return false
  }

  Board.clear_problem(gateway.name, laptop)
  if outcome is :switched {
    board.log(gateway.name, "{laptop} connected with generation {generation}")
    add_trial(gateway.name, :switched(gateway.name))
  }

  true
}

fn add_trial(gateway: Str, trial: Trial) {
  if Board.add_trial(trial) is some(reason) {
    board.log(gateway, "halted: {system.unquoted_line(reason)}")
  }

  board.news.wake_all()
}
