// The status command, and the report that a run prints too.
import error
import io
import ../board { Board, Findings }
import ../config { Config }
import ../exits
import ../fleet { SpareRoutes, is_locked_out }
import ../report { Report }
import ../store

pub fn execute(setup: Config) -> u8 {
  with Board = Findings { latest: Frozen.of(setup.fleet) } {
    board.survey_all(setup.gateways)
    print_report(setup, :keep)
  }
}

pub fn print_report(setup: Config, spare_routes: SpareRoutes) -> u8 {
  // Success means just that every gateway answered its latest survey with the new generation alone,
  // and that nobody is locked out.
  claim if succeeds {
    last Board.fleet returned known
      and (result == 0)
        == ((every _, gateway in known.gateways {
          gateway.contact is :current and gateway.accepted == [setup.new_generation]
        }) and (every laptop: Text { not is_locked_out(known, laptop) }))
  }

  // The report is of the gateways' latest answers, and of records that were read for it.
  claim before Report.text(summary) {
    last Board.fleet returned known
      and identical(summary.fleet, known)
      and summary.new_generation == setup.new_generation
      and summary.spare_routes == spare_routes
  }

  claim before Board.fleet {
    last store.load returned loaded
      and last Board.set_records(given) returned _
      and identical(given, loaded)
  }

  Board.set_records(store.load())
  awake: Set<Text>? = setup.server.awake_laptops() catch e {
    board.log("management server", "{e}")
    none
  }

  summary = Report {
    fleet: Board.fleet(),
    new_generation: setup.new_generation,
    spare_routes,
    awake,
    problems: Board.problems(),
  }

  io.write_stdout(summary.text()) catch e { fail error.other("the report was lost: {e}") }

  is_success =
    summary.fleet.has_retired_all(setup.new_generation) and summary.fleet.locked_out().is_empty()
  if is_success { 0 } else { exits.unfinished }
}
