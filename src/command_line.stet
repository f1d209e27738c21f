// The command line. The comments on its types and fields are the text of --help.
import cli
import ./fleet { Generation }

// Replaces a laptop fleet's tokens, as rotation.json in this folder says, without locking any out.
pub data Options { command: Command }

pub type Command =
  | run(Run)  // rotate until the work is done or the deadline comes, and print the report
  | status    // print the report, and change nothing
  // stop waiting for these laptops, and let them be locked out; nothing is revoked
  | write_off(laptops: Laptops, WriteOff)
  | reinstate(laptops: Laptops)     // undo a write-off
  | release(gateways: Gateways)     // let the other laptops follow the pilot at these gateways
  | halt(gateways: Gateways, Halt)  // stop all change at these gateways, until they're resumed
  | resume(gateways: Gateways)      // undo a halt
  // retire this old generation now, without waiting for laptops that have another route
  | retire(gateway: Text, generation: Generation)

type Laptops = List<Text> where it.size > 0
type Gateways = List<Text> where it.size > 0
type Reason = Text where not it.is_blank(), "can't be blank"

type Count = Int where it >= 1
type Interval = Duration where it > 0s, "must be more than 0s"

pub data Run {
  deadline: Text,          // a length of time, as in 8h, or a time, as in 2027-03-05T17:00:00Z
  poll: Interval = 5s,     // how often to ask the gateways and the management server for news
  at_once: Count = 64,     // how many laptops to switch at the same time
  cut_spare_routes: Bool,  // at the deadline, also retire what laptops with another route are on
}

pub data WriteOff {
  reason: Reason,  // why, for the report
}

pub data Halt {
  reason: Reason,  // why, for the report
}

pub Options is cli.Cli { command as "COMMAND" }
Run is cli.Cli { deadline as "--deadline WHEN" }
WriteOff is cli.Cli { reason as "--reason TEXT" }
Halt is cli.Cli { reason as "--reason TEXT" }

pub fn Command.named_gateways(self) -> List<Text> {
  match self {
    :release(gateways) | :halt(gateways, _) | :resume(gateways) => gateways
    :retire(gateway, _) => [gateway]
    :run(_) | :status | :write_off(_, _) | :reinstate(_) => []
  }
}
