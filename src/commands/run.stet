// The run command. rotation.stet has the steps of its work.
import io
import sockets
import tasks
import time
import ../board { Board, Findings }
import ../command_line { Run }
import ../config { Config }
import ../exits
import ../fleet { SpareRoutes }
import ../rotation { Schedule }
import ../store
import ../tending
import ../visiting
import ./status

// After a signal, the report calls the gateways and then the server, and has a minute to spare.
const max_report_time = config.max_call_time * 2 + 1m

pub fn execute(setup: Config, options: Run) -> u8 {
  // Spare routes are cut only if the operator asked, and only once the waiting is over.
  claim before tending.retire_if_free(_, target, spare_routes) {
    target == setup.new_generation
      and (spare_routes is :keep or (options.cut_spare_routes and board.survey_all called))
  }

  claim before visiting.visit_laptops(_, poll, max_visits) {
    poll == options.poll and max_visits == options.at_once
  }

  deadline = parse_deadline(options.deadline, Clock.now()) else return io.report(
    exits.bad_setup,
    "rotate: --deadline must be a length of time, or a time in the future",
  )
  lock = store.lock_run()
  if lock is none {
    return io.report(exits.bad_setup, "rotate: another run is using this folder")
  }

  schedule = Schedule { deadline, poll: options.poll, max_visits: options.at_once }
  with Board = Findings { latest: Frozen.of(setup.fleet) } {
    (exit_code, signal) = sockets.until_signal(
      [:int, :term, :hup],
      max_report_time,
      () => work_and_report(setup, schedule, options.cut_spare_routes),
    )

    if signal is some(received) { Signals.exit_with_signal(received) }
    exit_code
  }
}

// Returns none for a time that has passed, which is likelier to be a slip than a wish.
fn parse_deadline(text: Str, now: Moment) -> Moment? {
  deadline = if time.parse_duration(text) is some(length) {
    now + length
  } else {
    try time.parse(text)
  }

  if deadline >= now { deadline } else { none }
}

// Whenever it's canceled, it stops changing things and still prints the report.
fn work_and_report(setup: Config, schedule: Schedule, cuts_spare_routes: Bool) -> u8 {
  claim before tending.retire_if_free(_, target, spare_routes) {
    target == setup.new_generation
      and (spare_routes is :keep or (cuts_spare_routes and board.survey_all called))
  }

  rotation.work(setup, schedule) catch e {
    // A signal can cut short a read of the records. The report reads them again.
    if not tasks.is_canceled() { fail e }
  }

  rotation.save_last_trials()
  spare_routes: SpareRoutes = if cuts_spare_routes { :cut } else { :keep }
  if not tasks.is_canceled() {
    rotation.survey_at_end(setup.gateways)
    rotation.retire_remaining(setup, spare_routes)
  }

  // A signal may have skipped that survey, or cut it short. It also stops the cutting of routes, so
  // every laptop then keeps its generation alive.
  is_interrupted = tasks.is_canceled()
  tasks.uncanceled(forever, () => {
    if is_interrupted { rotation.survey_at_end(setup.gateways) }
    status.print_report(setup, if is_interrupted { :keep } else { spare_routes })
  })
}
