// What the tasks of one run have learned so far.
import system
import ./fleet { Fleet }
import ./gateway_api { GatewayApi, Survey }
import ./records { Records }

pub shared port Board = Findings { fleet, set_records, set_survey, set_silent }

pub data Findings { latest: Fleet }

// The copy is cheap, because it shares the lists of laptops.
pub fn Findings.fleet(self) -> Fleet { @latest }

pub fn Findings.set_records(edit self, take saved: Records) { @latest.records = saved }

pub fn Findings.set_survey(edit self, take survey: Survey) {
  Survey { gateway: name, generations, laptops } = take survey
  edit gateway = @latest.gateways[name]
  gateway.contact = :current
  gateway.accepted = generations
  gateway.laptops = Frozen.of(laptops)
}

pub fn Findings.set_silent(edit self, name: Str) {
  edit gateway = @latest.gateways[name]
  if gateway.contact is :current { gateway.contact = :stale }
}

pub fn survey(gateway: GatewayApi) {
  answer = gateway.survey() catch e {
    Board.set_silent(gateway.name)
    fail e
  }

  Board.set_survey(answer)
}

// Progress goes to standard error, so that standard output has only the report.
pub fn log(message: Str) { Log.line("{Clock.now()} {system.unquoted_line(message)}") }
