// Decides when a run halts a gateway, because its new tokens keep being refused.
import ./records { Records, Refusal }

// What a switch has shown about a gateway's new tokens.
pub type Trial = refused(refusal: Refusal, halt_after: Int) | switched(gateway: Text)

// Whether the trial is a first refusal, or ends a row. No other changes the records.
pub fn Trial.counts(self, records: Records) -> Bool {
  match self {
    :refused(refusal, _) => not records.refusals.has(refusal)
    :switched(gateway) => records.rows.has(gateway)
  }
}

// Whether the operator's decisions, the retirement orders and the pilots are all as they were.
pub spec fn keeps_decisions(before: Records, after: Records) -> Bool {
  identical(after.write_offs, before.write_offs)
    and identical(after.retirements, before.retirements)
    and identical(after.releases, before.releases)
    and identical(after.pilots, before.pilots)
    and every gateway, reason in before.halts { after.halts.get(gateway) == reason }
}

// Returns the reason, if this halts its gateway.
pub fn record(edit records: Records, trial: Trial) -> Text? {
  claim keeps_decisions(old records, records)

  // A gateway is halted just when a first refusal there leaves its row long enough.
  claim every name: Text {
    records.halts.has(name)
      == ((old records).halts.has(name)
        or (trial is :refused(refusal, halt_after)
          and refusal.gateway == name
          and not (old records).refusals.has(refusal)
          and records.rows.get(name) is some(row)
          and row.size >= halt_after))
  }

  // A first refusal joins its gateway's row, a success empties it, and other rows are left alone.
  claim every name: Text {
    every laptop: Text {
      is_in_row(records, name, laptop) == match trial {
        :refused(refusal, _) => is_in_row(old records, name, laptop)
          or (refusal.gateway == name
            and refusal.laptop == laptop
            and not (old records).refusals.has(refusal))
        :switched(gateway) => gateway != name and is_in_row(old records, name, laptop)
      }
    }
  }

  // Every refusal is remembered, so it can't count again.
  claim every known: Refusal {
    records.refusals.has(known)
      == ((old records).refusals.has(known) or (trial is :refused(refusal, _) and refusal == known))
  }

  match trial {
    :switched(gateway) => {
      records.rows.swap_remove(gateway)
      none
    }
    :refused(refusal, halt_after) => {
      if not records.refusals.add(refusal) { return none }
      edit row = records.rows.get_or_insert(refusal.gateway, Set())
      row.add(refusal.laptop)
      if row.size < halt_after or records.halts.has(refusal.gateway) { return none }
      reason: Text = "new tokens were refused for {row.keys().sorted().join(", ")}"
      records.halts[refusal.gateway] = reason
      reason
    }
  }
}

spec fn is_in_row(records: Records, gateway: Str, laptop: Str) -> Bool {
  records.rows.get(gateway) is some(row) and row.has(laptop)
}

// Adds those of a run's trials that the records lack. Trials are recorded in order, and only by
// that run, so the latest of its refusals that's there shows how far the records have got.
pub fn catch_up(edit records: Records, trials: [Trial]) {
  claim keeps_decisions(old records, records)
  claim if trials.is_empty() { identical(records, old records) }

  latest = trials.find_last_where(trial => trial is :refused(_, _) and not trial.counts(records))
  for trial in trials[(latest else 0)..] { _ = record(edit records, trial) }
}
