// What the tasks of one run have learned so far.
import error
import io
import semaphore
import system
import tasks
import ./braking { Trial, keeps_decisions }
import ./fleet { Fleet }
import ./gateway_api { GatewayApi, Survey }
import ./records { Records }
import ./store

pub shared port Board = Findings {
  fleet,
  set_records,
  trials,
  trial_count,
  add_trial,
  set_survey,
  set_silent,
  problems,
  set_problem,
  clear_problem,
}

// This is woken after every survey, whether or not the gateway answered, and after a run has read
// the records or added a trial.
pub const news = tasks.Notify.new()

// Tasks take turns to read the records, so that older ones never replace newer ones on the board.
pub shared port ReadingTurn = semaphore.Semaphore

// Why the latest try at a switch failed, by gateway and laptop.
pub type Problems = Map<(Text, Text), LogLine>

pub data Findings {
  latest: Frozen<Fleet>,
  failed_switches: Problems = Map(),
  // The trials that have counted. The records in `latest` have them all, saved or not.
  counted: List<Trial> = [],
}

// Every switch asks for this, so its cost mustn't grow with the fleet or the records.
pub fn Findings.fleet(self) -> Frozen<Fleet> {
  claim identical(result, @latest)

  @latest
}

pub fn Findings.set_records(edit self, take saved: Records) {
  claim keeps_decisions(old saved, @latest.records)
  claim if @counted.is_empty() { identical(@latest.records, old saved) }
  claim identical(@latest.gateways, old @latest.gateways)
    and identical(@latest.pilot, old @latest.pilot)

  braking.catch_up(edit saved, @counted)
  @latest.edit_value(fleet => fleet.records = saved)
}

pub fn Findings.trials(self) -> List<Trial> { @counted }

pub fn Findings.trial_count(self) -> Int { @counted.size }

// Returns the reason, if this halts its gateway.
pub fn Findings.add_trial(edit self, trial: Trial) -> Text? {
  claim keeps_decisions((old @latest).records, @latest.records)
  claim identical(@latest.gateways, old @latest.gateways)
    and identical(@latest.pilot, old @latest.pilot)

  if not trial.counts(@latest.records) { return none }
  @counted.push(trial)
  @latest.edit_value(fleet => braking.record(edit fleet.records, trial))
}

pub fn Findings.set_survey(edit self, take survey: Survey) {
  // The answer replaces all that was known of that gateway, and nothing of any other.
  claim @latest.gateways.get(survey.gateway) is some(surveyed)
    and surveyed.contact is :current
    and surveyed.role == (old @latest).gateways[survey.gateway].role
    and surveyed.accepted == survey.generations
    and every laptop: Text { surveyed.laptops.get(laptop) == survey.laptops.get(laptop) }

  claim every other: Text {
    other == survey.gateway
      or identical(@latest.gateways.get(other), (old @latest).gateways.get(other))
  }

  claim identical(@latest.records, old @latest.records)
    and identical(@latest.pilot, old @latest.pilot)

  Survey { gateway: name, generations, laptops } = take survey
  enrolled = Frozen.of(laptops)
  @latest.edit_value(fleet => {
    edit gateway = fleet.gateways[name]
    gateway.contact = :current
    gateway.accepted = generations
    gateway.laptops = enrolled
  })
}

pub fn Findings.set_silent(edit self, name: Str) {
  claim @latest.gateways[name].contact is not :current

  // Silence changes nothing that any gateway has said, and nothing in the records.
  claim every any_name, before in (old @latest).gateways {
    @latest.gateways.get(any_name) is some(after)
      and after.role == before.role
      and after.accepted == before.accepted
      and identical(after.laptops, before.laptops)
      and (any_name == name or after.contact == before.contact)
  }

  claim identical(@latest.records, old @latest.records)
    and identical(@latest.pilot, old @latest.pilot)

  if @latest.gateways[name].contact is :current {
    @latest.edit_value(fleet => fleet.gateways[name].contact = :stale)
  }
}

pub fn Findings.problems(self) -> Problems { @failed_switches }

// Returns whether this is news.
pub fn Findings.set_problem(edit self, gateway: Str, laptop: Str, problem: LogLine) -> Bool {
  claim identical(@latest, old @latest)

  key: (Text, Text) = (gateway, laptop)
  is_news = @failed_switches.get(key) != problem
  @failed_switches[key] = problem
  is_news
}

pub fn Findings.clear_problem(edit self, gateway: Str, laptop: Str) {
  claim identical(@latest, old @latest)

  key: (Text, Text) = (gateway, laptop)
  @failed_switches.swap_remove(key)
}

// Another process may have written off or reinstated a laptop, or halted or released a gateway.
pub fn load_records() {
  claim if succeeds {
    last store.load returned loaded
      and last Board.set_records(given) returned _
      and identical(given, loaded)
  }

  semaphore.with_permit(
    ReadingTurn,
    () => Board.set_records(store.load()),
  ) catch tasks.CancelReason(_) {
    fail io.error("state", :canceled)
  }

  news.wake_all()
}

pub fn survey(gateway: GatewayApi) {
  // Only this gateway's own answer goes on the board, and without one it's marked as silent.
  claim before Board.set_survey(posted) {
    last GatewayApi.survey(asked) returned answer
      and asked.name == gateway.name
      and identical(posted, answer)
      and posted.gateway == gateway.name
  }

  claim if succeeds { Board.set_survey called } else { Board.set_silent(gateway.name) called }

  answer = gateway.survey() catch e {
    Board.set_silent(gateway.name)
    news.wake_all()
    fail e
  }

  Board.set_survey(answer)
  news.wake_all()
}

// Asks these gateways at the same time, and logs any that doesn't answer.
pub fn survey_all(gateways: [GatewayApi]) {
  _ = tasks.map(gateways, gateway => survey(gateway) catch e { log(gateway.name, "{e}") })
}

// Progress goes to standard error, so that standard output has only the report.
pub fn log(service: Str, message: LogLine) {
  Log.line("{Clock.now()} {system.unquoted_line(service)}: {message}")
}

// Runs `step` at every poll until it's canceled, or finds that the records are gone. Any other
// failure is logged, unless it repeats the last.
pub fn repeat(service: Str, poll: Duration, step: fn() fails error.Error | io.Error | store.Gone) {
  var last_problem: LogLine? = none
  loop {
    problem: LogLine? = {
      step()
      none
    } catch e {
      if e is store.Gone(gone) { fail gone }
      "{e}"
    }

    if tasks.is_canceled() { return }
    if problem is some(message) and problem != last_problem { log(service, message) }
    last_problem = problem
    if tasks.sleep(poll) is not :woke { return }
  }
}
