// The halt command, and resume, which undoes it.
import io
import ../exits
import ../store

pub fn execute(gateways: [Text], reason: Str) -> u8 {
  store.update((edit saved) => for gateway in gateways { saved.halts[gateway] = reason })
  0
}

data NotHalted { gateway: Text }

pub fn undo(gateways: [Text]) -> u8 {
  store.update((edit saved) => {
    for gateway in gateways {
      if not saved.halts.has(gateway) { fail NotHalted { gateway } }
    }

    saved.halts.retain((gateway, _) => not gateways.has(gateway))
    saved.rows.retain((gateway, _) => not gateways.has(gateway))
  }) catch NotHalted(mistake) {
    return io.report(exits.bad_setup, "rotate: {mistake.gateway} isn't halted")
  }

  0
}
