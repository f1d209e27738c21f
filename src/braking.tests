fn refused(laptop: Str, generation: Int = 2, halt_after: Int = 2) -> Trial {
  :refused(Refusal { gateway: "vpn", generation, laptop }, halt_after)
}

test "a row outlasts its generation, and has each laptop once" {
  var records = Records {}
  for generation in 2..=3 {
    expect record(edit records, refused("bo", generation)) is none
  }

  expect record(edit records, refused("ann", 3)) == "new tokens were refused for ann, bo"
}

test "a row that's over a lowered limit halts its gateway at the next first refusal" {
  var records = Records {}
  for laptop in ["cy", "bo", "di"] { _ = record(edit records, refused(laptop, halt_after: 9)) }
  expect record(edit records, refused("bo")) is none
  expect record(edit records, refused("ann")) == "new tokens were refused for ann, bo, cy, di"
}

type Gateway = wifi | vpn
type Laptop = ann | bo | cy | di
type Step = refused(Gateway, Laptop) | switched(Gateway)

test "catching up from any point gives the same records, and undoes no resumption" (
  steps: List<Step>,
) {
  var records = Records {}, trials = List<Trial>(), history: List<Records> = [Records {}]
  for step in steps {
    trial: Trial = match step {
      :refused(gateway, laptop) =>
        :refused(Refusal { gateway: gateway.name, generation: 2, laptop: laptop.name }, 2)
      :switched(gateway) => :switched(gateway.name)
    }

    if not trial.counts(records) { continue }
    _ = record(edit records, trial)
    trials.push(trial)
    history.push(records)
  }

  for edit earlier in history {
    catch_up(edit earlier, trials)
    expect earlier == records
  }

  records.halts.clear()
  records.rows.clear()
  catch_up(edit records, trials)
  expect records.halts.is_empty() and records.rows.is_empty()
}
