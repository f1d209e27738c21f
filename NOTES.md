# Notes

## Rules that must always hold
1. No laptop loses its last accepted route to management, even one that it would have to go back to,
   unless I have written it off. A pilot, a halt or a leak is no exception.
2. A laptop counts as switched only after the gateway has seen it connect with the new token.
3. A laptop's working token is never replaced without a way back to it.
4. A run adds no generation beside an older one while a laptop that isn't written off is listed on a
   later one at that gateway, and the report says so. That laptop would count as on a generation that
   it never held, and its real way back would be retired under it.
5. No gateway is asked to accept a third generation, or to give up its newest.
6. No spare route is cut while any gateway is halted, at a gateway in its pilot, or at one that lists
   no laptop on a newer accepted generation.
7. A halt or a write-off is obeyed until I undo it, and a pilot until it ends, or else the run stops.
   So a run begins no change at a gateway that it knows to be halted, and no switch outside the pilot
   at one in its pilot. No try of an order goes out, first or repeated, if a halt or a reinstatement
   that the command has had a poll to notice rules it out.
8. Raising `new_generation` moves no laptop to a generation that's still in its pilot.
9. `retire` retires nothing but the generation that it names, at the gateway that it names, and exits
   with 0 only after that gateway has said that it doesn't accept the generation.
10. The report names exactly the laptops that keep each old generation alive, and beside them every
    other laptop on it that isn't written off, whatever is held back. It calls a generation retired
    only when its gateway no longer accepts it.
11. Exit code 0 from `run` or `status` means that every old generation is retired and no laptop is
    locked out.
12. Killing the command, or losing a call or its reply, breaks none of these, and running it again
    carries on.

## Other rules
- The gateways and the management server speak PROTOCOL.md. Real equipment needs an adapter that
  keeps the promises there.
- A route to management is one wireless or remote-access gateway plus one management gateway, both of
  which accept the laptop's token.
- By default a generation stays while any laptop that isn't written off is on it, even one that has
  another route, since a retirement can't be undone. `--cut-spare-routes` and `retire` are the
  exceptions.
- At the only management gateway, every laptop with a route has to be switched or written off before
  `retire` goes ahead.
- A laptop that already has no route doesn't stop `retire`. It loses its token, and then counts as
  locked out. That goes by the gateways' answers, which don't show a token that was never used.
- A laptop that would have to go back to an older token isn't a sign that new tokens work, and doesn't
  count as switched in a pilot. If that's its only route it counts as locked out, until it has gone
  back.
- `retire` reads the records first, so it exits with 3 if they're damaged, even when the generation is
  gone. It asks the other gateways only if its own still accepts the generation, and one that hangs
  then delays it by up to 30 seconds. It starts again if another command has ordered a retirement
  meanwhile. It never asks the management server.
- For `retire`, a route that's in doubt may be a laptop's last, but is never the one that it's left
  with. That's a route through a silent gateway, on a generation that has been ordered retired, or by a
  token that the laptop would have to go back to.
- `retire` asks its gateway again after the order, even if that failed. An order that wasn't carried
  out stays in the records. Repeating the command decides afresh, sends it again, and keeps the first
  order's time. A run sends it again only if it would have retired that generation anyway.
- A laptop must be able to hold three tokens for a gateway. One that is given a token in each of
  three rotations, and connects with none, needs room for a fourth. A laptop that has no room keeps
  its working token, and stays in the report.
- A gateway that is full of old generations has its laptops moved to the newer one, unless that's still
  in its pilot, so that the older can be retired and make room. A gateway that is past `new_generation`
  is left alone.
- A route doesn't count if a gateway on it didn't answer the latest survey, or if its generation has
  ever been ordered retired, since that order may still arrive.
- A laptop on a newer generation lets spare routes be cut even if it's written off. Where they can't
  be cut, a run that's cutting them says so under each generation whose laptops have any. It gives
  the first reason that applies: a halt, the pilot, or no laptop on a newer generation.
- Spare routes are cut in the order of rotation.json. A later run restores them, and waits for those
  laptops even if nothing is left to retire.
- When a gateway first answers, answers after a silence, gains a generation, or is seen to be released
  or resumed, the switches of the laptops that the server last listed as awake begin without waiting
  for another poll. That includes a laptop whose switch to an older generation has failed.
- At each gateway, the laptops that woke most recently are switched first. A switch that fails is
  tried again after 2, 4, 8, 16 and then every 32 polls, and at once when the laptop next wakes.
- A laptop is switched at one gateway at a time. The gateways share `--at-once`, and a place that
  comes free goes to the one that's using the fewest, so a slow one can't keep them all.
  Until each has the new generation or is halted, or for one poll at most, each keeps to an equal
  share.
- A write-off lasts until it's undone, so it covers a later laptop of the same name. The gateways
  that still accept the laptop are named in the order of rotation.json, even one that has since
  fallen silent, and they don't affect the exit code.
- Once `write-off` or `halt` has exited, a poll of the management server that begins later starts no
  switch that it forbids. A switch that has begun is finished.
- A name isn't checked when it's written off, but the report marks one that no gateway knows.
- A run keeps waiting for laptops that are held back. A halt alone doesn't affect the exit code.
- An order to add or retire is tried up to three times in 30 seconds, and the records are read before
  each try. A retirement that they stop stays in the records, since an earlier try may still arrive.
  `retire` then exits with 1 and says why, unless its gateway says that the generation is gone.
- A halt of a gateway that's no longer in rotation.json has no effect until that gateway is put back.
- A release is for one generation, and can't be undone. It doesn't lift a halt. Releasing again asks
  the gateway again, and one that now falls short makes it exit with 1, but stays released.
- A run saves that a gateway is in its pilot before it adds the generation or switches a laptop there.
  A save that fails is logged and tried again, and holds those back. `status` saves nothing.
- A generation that was saved as in its pilot needs a release whenever rotation.json has a pilot, even
  if a run without one has moved laptops to it since. It needs none once the older generation is
  retired.
- A gateway that has fallen silent is reported as in its pilot if its last answer put it there.
- Refusals aren't recorded while there's no `halt_after`. So if it's added after a bad run, the
  laptops that were refused then can still halt their gateway.
- A row outlasts its generation. A laptop that's refused for the next one too counts once in it.
- Refusals and successes count towards a row in moves between old generations too, and in switches
  that end after a halt. Finding that a laptop has already switched isn't a successful switch.
- Rows, refusals and a run's own halts are saved as they happen. A save that fails is logged, and is
  tried again at each poll, and for up to five seconds at the end. Until then the run obeys and
  reports the halt, but other commands don't know of it, and nor does the next run if it's never
  saved.
- A service that fails is logged and tried again until the deadline. So is a retirement order that
  can't be saved, which isn't sent. Records that can't be read end the run, and it changes nothing
  until it has first read them.
- Every command that needs the records exits with 3 if `state` or `state/records.json` is a link to
  nothing, and so does `retire` if they go while it works. A command that starts after they have been
  removed, with no link left, takes the folder for one that has never had any.
- At the deadline the gateways are surveyed once more and what's free is retired, so one that hangs
  delays the report, by up to 30 seconds for each call. Ctrl-C, SIGTERM or SIGHUP prints the report
  within about a minute, and retires nothing more. A second Ctrl-C ends the command at once.
- A deadline that has passed is refused. `--deadline 0s` goes straight to that last round.
- The report lists the retirements of earlier rotations too, and awake laptops that haven't switched,
  with the reason if this run tried them.
- Laptops' tokens are never printed or saved.
