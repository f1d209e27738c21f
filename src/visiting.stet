// Watches for laptops to wake, and switches several of them at once.
import tasks
import ./board { Board }
import ./config { Config }
import ./gateway_api { GatewayApi }
import ./lineup { Lineup, Visit }
import ./switching

const lineup_changed = tasks.Notify.new()

shared port Line = Lineup { refresh, start_visit, end_visit }

// Runs until it's canceled.
pub fn visit_laptops(setup: Config, poll: Duration, max_visits: Int) {
  with Line = Lineup.new(poll) {
    _ = tasks.all(
      () => watch(setup, poll),
      () => tasks.workers(
        max_tasks: max_visits,
        () => lineup_changed.wait_for_item(() => Line.start_visit()),
        next => take_turn(setup, next),
      ),
    )
  }
}

fn watch(setup: Config, poll: Duration) {
  board.repeat("management server", poll, () => {
    awake = setup.server.awake_laptops().keys()
    fleet = Board.fleet()
    var due = List<Visit>()
    for gateway in setup.gateways {
      for laptop in awake {
        if switching.destination(fleet, gateway.name, laptop, setup.new_generation) is not none {
          due.push(Visit { gateway: gateway.name, laptop })
        }
      }
    }

    Line.refresh(awake, due, Clock.monotonic())
    lineup_changed.wake_all()
  })
}

fn take_turn(setup: Config, turn: Visit) {
  gateway = setup.gateways.first_where(listed => listed.name == turn.gateway)
    else panic("only the gateways in rotation.json have a line")
  has_failed = not visit(setup, gateway, turn.laptop)
  Line.end_visit(turn, has_failed, Clock.monotonic())

  // The laptop may be next at another gateway.
  lineup_changed.wake_all()
}

// Returns false if a switch was tried, and failed.
fn visit(setup: Config, gateway: GatewayApi, laptop: Str) -> Bool {
  // Each switch is decided afresh, so one isn't begun once a write-off has been noticed.
  claim before switching.switch(_, place, who, generation) {
    who == laptop
      and last Board.fleet returned known
      and known.gateways.has(place.name)
      and switching.destination(known, place.name, who, setup.new_generation) == generation
  }

  generation = switching.destination(Board.fleet(), gateway.name, laptop, setup.new_generation)
    else return true
  outcome = switching.switch(setup.server, gateway, laptop, generation) catch e {
    if not tasks.is_canceled() and Board.set_problem(gateway.name, laptop, "{e}") {
      board.log(gateway.name, "couldn't switch {laptop}: {e}")
    }

    return false
  }

  Board.clear_problem(gateway.name, laptop)
  if outcome is :switched {
    board.log(gateway.name, "{laptop} connected with generation {generation}")
  }

  true
}
