# Notes

## Rules that must always hold
1. No laptop loses its last accepted route to management, even one that it would have to go back to,
   unless I have written it off. A pilot, a halt or a leak is no exception.
2. A laptop counts as switched only after the gateway has seen it connect with the new token.
3. A laptop's working token is never replaced without a way back to it.
4. A run adds no generation beside an older one while a laptop that isn't written off is listed on a
   later one at that gateway, and the report says so. That laptop would count as on a generation that
   it never held, and its real way back would be retired under it.
5. No gateway is asked to accept a third generation, or to give up its newest.
6. No spare route is cut while any gateway is halted, at a gateway in its pilot, or at one that lists
   no laptop on a newer accepted generation.
7. A halt or a write-off is obeyed until I undo it, and a pilot until it ends, or else the run stops.
   So a run begins no change at a gateway that it knows to be halted, and no switch outside the pilot
   at one in its pilot. No try of an order goes out, first or repeated, if a halt or a reinstatement
   that the command has had a poll to notice rules it out.
8. Raising `new_generation` moves no laptop to a generation that's still in its pilot.
9. `retire` retires nothing but the generation that it names, at the gateway that it names, and exits
   with 0 only after that gateway has said that it doesn't accept the generation.
10. The report names exactly the laptops that keep each old generation alive, and beside them every
    other laptop on it that isn't written off, whatever is held back. It calls a generation retired
    only when its gateway no longer accepts it.
11. Exit code 0 from `run` or `status` means that every old generation is retired and no laptop is
    locked out.
12. Killing the command, or losing a call or its reply, breaks none of these, and running it again
    carries on.

## Other rules

### Routes and retirements
- A route doesn't count if a gateway on it didn't answer the latest survey, or if its generation has
  ever been ordered retired, since that order may still arrive.
- A laptop that would have to go back to an older token isn't a sign that new tokens work, and doesn't
  count as switched in a pilot. If that's its only route it counts as locked out, until it has gone
  back.
- A gateway that is full of old generations has its laptops moved to the newer one, so that the older
  can be retired and make room. A pilot doesn't hold that back, unless the newer was never released.
- A laptop on a newer generation lets spare routes be cut even if it's written off.
- Spare routes are cut in the order of rotation.json. A later run waits for those laptops even if
  nothing is left to retire.
- An order to add or retire is tried up to three times in 30 seconds. A retirement that isn't carried
  out, or that the records stop between tries, stays in the records with its first time. A run sends it
  again only if it would have retired that generation anyway.

### The `retire` command
- It reads the records first, so it exits with 3 if they're damaged, even when the generation is gone.
  It asks the other gateways only if its own still accepts the generation, and one that hangs then
  delays it by up to 30 seconds. It starts again if another command has ordered a retirement meanwhile.
  It never asks the management server.
- A route that's in doubt may be a laptop's last, but is never the one that it's left with.
- A laptop that already has no route doesn't stop it. That laptop loses its token, and then counts as
  locked out.
- It asks its gateway again after the order, even if that failed or the records stopped a later try,
  and exits with 0 if the generation is gone. Repeating the command decides afresh, and sends the order
  again.

### Switches
- When a gateway first answers, answers after a silence, gains a generation, or is seen to be released
  or resumed, the switches of the laptops that the server last listed as awake begin without waiting
  for another poll. That includes a laptop whose switch to an older generation has failed.
- At each gateway, the laptops that woke most recently are switched first. A switch that fails is
  tried again after 2, 4, 8, 16 and then every 32 polls, and at once when the laptop next wakes.
- The gateways share `--at-once`, and a place that comes free goes to the one that's using the fewest,
  so a slow one can't keep them all. Until each has the new generation or is halted, or for one poll at
  most, each keeps to an equal share.
- A laptop must be able to hold three tokens for a gateway. One that is given a token in each of
  three rotations, and connects with none, needs room for a fourth. A laptop that has no room keeps
  its working token, and stays in the report.

### Write-offs, halts and pilots
- Once `write-off` or `halt` has exited, a poll of the management server that begins later starts no
  switch that it forbids. A switch that has begun is finished.
- A write-off lasts until it's undone, so it covers a later laptop of the same name. A name isn't
  checked when it's written off, but the report marks one that no gateway knows.
- Naming an unknown gateway exits with 2. So does `reinstate` for a laptop that isn't written off,
  `resume` for a gateway that isn't halted, and `release` with no pilot.
- A halt of a gateway that's no longer in rotation.json has no effect until that gateway is put back.
- A release is for one generation, and can't be undone. It doesn't lift a halt. Releasing again asks
  the gateway again, and one that now falls short makes it exit with 1, but stays released.
- A pilot that can't be saved doesn't begin: the generation isn't added, and no laptop is switched
  there. The save is logged and tried again. `status` saves no pilot.
- A generation that was saved as in its pilot needs a release whenever rotation.json has a pilot, even
  if a run without one has moved laptops to it since. It needs none once the older generation is
  retired.

### The brake
- Refusals aren't recorded while there's no `halt_after`. So if it's added after a bad run, the
  laptops that were refused then can still halt their gateway.
- A row outlasts its generation. A laptop that's refused for the next one too counts once in it.
- Refusals and successes count towards a row in moves between old generations too, and in switches
  that end after a halt. Finding that a laptop has already switched isn't a successful switch.
- Rows, refusals and a run's own halts are saved as they happen. A save that fails is logged, and is
  tried again at each poll, and for up to five seconds at the end. Until then the run obeys and
  reports the halt, but other commands don't know of it, and nor does the next run if it's never
  saved.

### Failures, and the end of a run
- A service that fails is logged and tried again until the deadline. So is a retirement order that
  can't be saved, which isn't sent. Records that can't be read end the run.
- Every command that needs the records exits with 3 if `state` or `state/records.json` is a link to
  nothing, and so does `retire` if they go while it works. A command that starts after they have been
  removed, with no link left, takes the folder for one that has never had any.
- At the deadline the gateways are surveyed once more and what's free is retired, so one that hangs
  delays the report, by up to 30 seconds for each call. Ctrl-C, SIGTERM or SIGHUP prints the report
  within about a minute, and retires nothing more. A second Ctrl-C ends the command at once.
- A deadline that has passed is refused. `--deadline 0s` goes straight to that last round.

### The report
- It lists the retirements of earlier rotations too, and awake laptops that haven't switched, with the
  reason if this run tried them.
- A gateway that has fallen silent is reported by its last answer, which may put it in its pilot or
  have it still accept a laptop that's written off. Those that still accept one are named in the order
  of rotation.json.
- Where spare routes can't be cut, a run that's cutting them says so under each generation whose laptops
  have any. It gives the first reason that applies: a halt, the pilot, or no laptop on a newer
  generation.
