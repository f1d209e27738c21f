// Reads back what a command has done: from the company, the report and the log.
import server/scenarios { Peers }
import ./company { Company }

with scenarios
with Peers = Company {}

pub fn gateways_accepting(generation: Int) -> List<Text> {
  Peers.accepted.keys().filter(name => Peers.accepted[name].has(generation))
}

pub fn is_on(name: Str, generation: Int) -> Bool {
  Peers.laptops[name].connected.all(
    (gateway, listed) => listed == generation and Peers.can_use(name, gateway)
  )
}

// Returns the report without the times of the retirements.
pub fn untimed(report: Str) -> Text {
  report.lines()
    .map(line => if line.cut_text(" (ordered at") is (start, some(_)) {
      "{start}."
    } else {
      "{line}"
    })
    .join("\n")
}

// Returns the indented lines that the report has for this gateway.
pub fn section_of(report: Str, gateway: Str) -> List<Text> {
  var lines = List<Text>(), section = ""
  for line in report.lines() {
    if not line.starts_with(" ") {
      section = line
    } else if section.starts_with("{gateway} ") {
      lines.push(line)
    }
  }

  lines
}

fn line_starting(report: Str, gateway: Str, start: Str) -> Text? {
  section_of(report, gateway)
    .first_where(line => line.starts_with("  {start}"))
    .map(line => "{line.trim()}")
}

pub fn pilot_line(report: Str, gateway: Str) -> Text? { line_starting(report, gateway, "In its") }

pub fn halt_line(report: Str, gateway: Str) -> Text? { line_starting(report, gateway, "Halted") }

// Returns the lines under one of this gateway's headings, without any reason for a failed switch.
pub fn listed_lines(report: Str, gateway: Str, wanted_heading: Str) -> List<Text> {
  var lines = List<Text>(), heading = ""
  for line in section_of(report, gateway) {
    if not line.starts_with("    ") {
      heading = line
    } else if heading.starts_with("  {wanted_heading}") {
      lines.push(line.trim().cut(';').0)
    }
  }

  lines
}

// Returns the laptops that the report lists under this gateway's generation.
pub fn listed_keepers(report: Str, gateway: Str, generation: Int) -> List<Text> {
  listed_lines(report, gateway, "Generation {generation} is kept").map(line => "{line.cut(':').0}")
}

// Returns how each gateway's lines about its spare routes end.
pub fn reasons_to_stay(report: Str, gateway: Str) -> List<Text> {
  section_of(report, gateway)
    .filter_map(line => "{try line.strip_prefix("  Its spare routes stay, since ")}")
}

// Returns the laptops in the order in which the log has their switches at a gateway.
pub fn switched_at(gateway: Str, log: Str) -> List<Text> {
  var names = List<Text>()
  for line in log.lines() {
    [_, service, name, "connected", ..] = line.words().list() else continue
    if service == "{gateway}:" { names.push(name.trim_chars(`"`)) }
  }

  names
}
