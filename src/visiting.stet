// Watches for laptops to wake, and switches several of them at once.
import tasks
import ./board { Board }
import ./config { Config }
import ./lineup { Lineup }
import ./switching

const lineup_changed = tasks.Notify.new()

shared port Line = Lineup { refresh, start_visit, end_visit }

// Runs until it's canceled.
pub fn visit_laptops(setup: Config, poll: Duration, max_visits: Int) {
  with Line = Lineup.new(poll) {
    _ = tasks.all(
      () => watch(setup, poll),
      () => tasks.workers(
        max_tasks: max_visits,
        () => lineup_changed.wait_for_item(() => Line.start_visit()),
        laptop => visit(setup, laptop),
      ),
    )
  }
}

fn watch(setup: Config, poll: Duration) {
  board.repeat("management server", poll, () => {
    awake = setup.server.awake_laptops().keys()
    fleet = Board.fleet()
    due = awake.filter(laptop => switching.has_switch_due(fleet, laptop, setup.new_generation))
    Line.refresh(awake, due, Clock.monotonic())
    lineup_changed.wake_all()
  })
}

// Takes the gateways in turn, so that only one of the laptop's links is ever being changed.
fn visit(setup: Config, laptop: Str) {
  // Each switch is decided afresh, so one isn't begun once a write-off has been noticed.
  claim before switching.switch(_, gateway, who, generation) {
    who == laptop
      and last Board.fleet returned known
      and known.gateways.has(gateway.name)
      and switching.destination(known, gateway.name, who, setup.new_generation) == generation
  }

  var has_failed = false
  for gateway in setup.gateways {
    generation =
      switching.destination(Board.fleet(), gateway.name, laptop, setup.new_generation) else continue
    outcome = switching.switch(setup.server, gateway, laptop, generation) catch e {
      if tasks.is_canceled() { break }
      has_failed = true
      if Board.set_problem(gateway.name, laptop, "{e}") {
        board.log(gateway.name, "couldn't switch {laptop}: {e}")
      }

      continue
    }

    Board.clear_problem(gateway.name, laptop)
    if outcome is :switched {
      board.log(gateway.name, "{laptop} connected with generation {generation}")
    }
  }

  Line.end_visit(laptop, has_failed, Clock.monotonic())
}
