// The course of one run: the tasks that work until the deadline, and the last round after it.
import tasks
import ./board { Board }
import ./braking
import ./config { Config }
import ./fleet { Fleet, Generation, SpareRoutes }
import ./gateway_api { GatewayApi }
import ./piloting
import ./store
import ./switching
import ./tending
import ./visiting

// The report waits for each last save, which might otherwise wait for ever for the records' lock.
const max_last_save_time = 5s

pub data Schedule { deadline: Moment, poll: Duration, max_visits: Int }

// Returns when the rotation is finished, the deadline has come, or the caller is canceled. It fails
// as soon as any of its tasks finds that the records are gone.
pub fn work(setup: Config, schedule: Schedule) {
  // No task starts until the write-offs are known, or one could give a token to a stolen laptop.
  claim before visiting.visit_laptops { board.load_records returned _ }
  claim before tending.tend { board.load_records returned _ }

  board.load_records()
  _ = tasks.all(
    () => {
      wait_for_end(setup, schedule)
      tasks.cancel_siblings()
    },
    () => tasks.map(
      setup.gateways,
      gateway => tending.tend(gateway, setup.new_generation, schedule.poll),
    ),
    () => visiting.visit_laptops(setup, schedule.poll, schedule.max_visits),
    () => keep_trials_saved(schedule.poll),
  )
}

fn wait_for_end(setup: Config, schedule: Schedule) {
  loop {
    board.load_records()
    if is_finished(Board.fleet(), setup.new_generation) { return }

    // The clock is read each time, in case this machine has been asleep too.
    remaining = schedule.deadline - Clock.now()
    if remaining <= 0s or tasks.sleep(min(remaining, schedule.poll)) is not :woke { return }
  }
}

// Runs until it's canceled. It's a task of its own, so that no switch waits for the disk.
fn keep_trials_saved(poll: Duration) {
  var saved_count = 0
  board.repeat("state", poll, () => {
    while board.news.wait_until(forever, () => Board.trial_count() > saved_count) {
      saved_count = save_trials()
    }
  })
}

// Returns how many trials have been saved.
fn save_trials() -> Int {
  claim before store.save(written) {
    last store.load returned loaded and braking.keeps_decisions(loaded, written)
  }

  store.update((edit saved) => {
    trials = Board.trials()
    braking.catch_up(edit saved, trials)
    trials.size
  })
}

// The end of the work may have cut short a save, or come before one was tried again.
pub fn save_last_trials() {
  if Board.trial_count() == 0 { return }
  _ = tasks.uncanceled(max_last_save_time, save_trials) catch e {
    board.log("state", "the latest refusals and halts may not be saved: {e}")
    return
  }
}

// Asks the gateways once the work has ended. This may be the first survey to find one in its pilot.
pub fn survey_at_end(gateways: [GatewayApi]) {
  board.survey_all(gateways)
  tasks.uncanceled(
    max_last_save_time,
    () => for gateway in gateways {
      piloting.save_if_found(gateway.name) catch e {
        board.log(gateway.name, "its pilot may not be saved: {e}")
      }
    },
  )
}

// A laptop whose spare route an earlier run cut is still worth waiting for, even if it's held back.
fn is_finished(fleet: Fleet, new_generation: Generation) -> Bool {
  fleet.has_retired_all(new_generation) and fleet.gateways.all((name, gateway) => {
    gateway.laptops.all(
      (laptop, _) => switching.destination(fleet, name, laptop, new_generation) is none
    )
  })
}

// Takes the gateways in the operator's order, so where a laptop can spare either of two routes,
// it loses the one that's listed first.
pub fn retire_remaining(setup: Config, spare_routes: SpareRoutes) {
  for gateway in setup.gateways {
    if tasks.is_canceled() { return }
    tending.retire_if_free(gateway, setup.new_generation, spare_routes) catch e {
      board.log(gateway.name, "{e}")
    }
  }
}
