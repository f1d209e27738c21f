# rotate

Replaces the tokens that laptops use at their company's wireless, remote-access and management
gateways, without locking out the ones that are asleep. It adds the new generation of tokens,
switches laptops as they wake, and retires each old generation once no laptop is on it. At the
deadline it prints what was retired, and which laptops keep the rest alive.

## Try it

This builds it, and starts a pretend company for five minutes. Ann is always awake, bo wakes for a
few seconds at a time, and cy never does.

    stet build -o tmp/rotate
    python3 test/company.py tmp/demo &
    sleep 1; cd tmp/demo
    ../rotate run --deadline 15s --poll 1s

Progress goes to standard error, and the report to standard output:

    wifi accepts generation 2.
      Generation 1 is retired (ordered at 2027-01-08T21:21:25.949935Z).
    vpn accepts generations 1 and 2.
      Generation 1 is kept alive by 1 laptop:
        cy: absent, no other route
    mdm accepts generations 1 and 2.
      Generation 1 is kept alive by 1 laptop:
        cy: absent, no other route
    The rotation is unfinished.

Give up on cy, and finish:

    ../rotate write-off cy --reason "left in a taxi"
    ../rotate run --deadline 15s --poll 1s

## Using it

The gateways and the management server have to speak [PROTOCOL.md](PROTOCOL.md). Run the command in
a folder that has a `rotation.json`:

    {
      "new_generation": 2,
      "server": "https://fleet.example.com",
      "gateways": [
        {"name": "wifi", "role": "wireless", "url": "https://wifi.example.com"},
        {"name": "vpn", "role": "remote_access", "url": "https://vpn.example.com"},
        {"name": "mdm", "role": "management", "url": "https://mdm.example.com"}
      ]
    }

There may be several gateways of each role. Put each one's API key in `keys/gateway-NAME`, and the
server's in `keys/server`. Write-offs, retirement orders, pilots, releases, halts and refusals are
saved in `state/`. Keep that folder, and use just the one for a fleet. If the records go away during a
run, it ends with 3, and begins nothing more. `status` exits with 3 if `state` or the records' file is
a link to nothing.

| Command | What it does |
|-|-|
| `run --deadline WHEN` | Works until it's done, or until a time such as `8h` or `2027-03-05T17:00:00Z`. Run it again to carry on. `run --help` has the options |
| `run … --cut-spare-routes` | At the deadline, also retires a generation if all of its laptops have another route to management, and its gateway lists some laptop on a newer generation that it accepts |
| `status` | Prints the report, and changes nothing |
| `write-off LAPTOP… --reason TEXT` | Stops waiting for these laptops, and stops giving them tokens. Nothing is revoked. It works during a run too |
| `reinstate LAPTOP…` | Undoes a write-off, but not a retirement that it allowed |
| `release GATEWAY…` | Lets the other laptops follow the pilot at these gateways |
| `halt GATEWAY… --reason TEXT` | Stops all change at these gateways, even in a later rotation. A switch that has begun is finished |
| `resume GATEWAY…` | Undoes a halt |
| `retire GATEWAY GENERATION` | Retires the older of a gateway's two generations now, without waiting for laptops that have another route |

`--cut-spare-routes` takes a laptop on a newer generation as the sign that a gateway's new tokens
work. It isn't a sure one: a newly enrolled laptop counts, though it may never have connected. It cuts
nothing while any gateway is halted, or at a gateway that's in its pilot.

With that option, the report lists the laptops that keep an old generation alive, and then those for
which it's a spare route. One that's listed at two gateways may be able to spare only one of them.

A laptop that's written off keeps whatever access it has. Its line in the report names each gateway
whose last answer lists it on an accepted generation, or on one from which it could go back to that:

    Written off: bo: stolen (still accepted at wifi, vpn, mdm)

The report can't see a token that was installed but never used, or into a gateway that hasn't answered
this command. So a laptop may also be able to get in at a gateway that isn't named.

`run` and `status` exit with 0 if every old generation is retired and no laptop is locked out, and 1
if not. 2 means a mistake in the command or the setup, or another run in the folder, and 3 that
`state/` or the output failed. A laptop is locked out if it isn't written off, some gateway no longer
accepts its token, and it has no route to management, as when it's reinstated too late. Once every
old generation is retired, the report's last line counts such laptops.

### A pilot and a brake

A switch can't be undone, so rotation.json has two optional keys that limit what bad tokens can do:

      "pilot": ["ann", "bo"],
      "halt_after": 3

With a `pilot`, a gateway is *in its pilot* while it accepts both the new generation and an older one,
and hasn't been released for the new one. Only the pilot's laptops are switched there. Write-offs and
ordinary retirements aren't held back, and nor are moves between old generations, with one exception.

**Raising `new_generation` doesn't end a pilot** that a run has found. While rotation.json has a
pilot, and the gateway accepts that unreleased generation and an older one, no laptop is moved to it,
and no spare route is cut there. The report says:

      Generation 2 was never released, so no laptop is moved to it.

There are two ways on. Put the number back, `release` the gateway, and raise it again. Or
[withdraw that generation](#withdrawing-a-bad-generation) by hand. Earlier versions didn't save their
pilots, so if you upgrade during one, give `run --deadline 0s` before you raise the number.

`release` asks each gateway that it names. Each has to answer, accept the new generation, and list on
it a pilot laptop that isn't written off. Otherwise it exits with 1, names those that fell short, and
releases none.

A laptop is *refused* if the management server answers that it has tried its new token, and the
gateway then shows it still on an older one. With `halt_after`, a run halts a gateway when that many
laptops in a row have been refused there. A successful switch there, or `resume`, starts the row
afresh. Only a laptop's first refusal at a gateway and generation counts. Switches that have begun are
finished, so more laptops than that may try a bad token, unless `--at-once` is 1.

`release`, `halt` and `resume` work during a run, which notices at its next poll. They exit with 2 for
an unknown gateway, as `release` does with no pilot, and `resume` for a gateway that isn't halted. The
report has these lines under a gateway:

    vpn accepts generations 1 and 2.
      Halted: new tokens were refused for ann, bo, cy
      In its pilot. Switched: none. Not switched: ann, bo, cy.

Once this version has saved anything in `state/`, earlier versions refuse that folder as damaged.

### Withdrawing a bad generation

`retire` never takes a gateway's newest generation. To give up on one, stop any run, set
`new_generation` to a higher number than the bad one, and send each gateway `DELETE /generations/2`
yourself.

A laptop that's listed on a generation that its gateway doesn't accept counts as on the newest older
one that the gateway does accept, if any. It keeps that generation alive, and is told to keep that
token when it's switched. The report lists it there, and under "no longer accepts" too.

**A laptop that never held the older token can't go back to it.** The gateway's answer doesn't show
that, so a laptop that was enrolled on the withdrawn generation still keeps the older one alive. It
can't be switched there, and stays in the report until you enroll it again or write it off. For the
same reason, never put a generation between a withdrawn one and the way back from it. A run won't
while a laptop that isn't written off is listed on the withdrawn one.

### When a generation leaks

`retire vpn 1` retires generation 1 at once, if it's the older of two that vpn accepts. The laptops
that are still on it aren't written off, and a run switches them when they wake. It works during a run,
and leaves alone a gateway that doesn't answer, is halted, or is past the new generation.

**It doesn't cut a laptop's last route.** It orders nothing if the gateways' answers show that a laptop
that isn't written off might lose its last route to management, and names those laptops:

    rotate: can't retire generation 1 at mdm:
      These laptops have no other route to management. Have a run switch them, or write them off:
        bo

Like `--cut-spare-routes`, it also cuts no spare route while any gateway is halted, at a gateway in its
pilot, or at one that lists no laptop on the newer generation. A laptop that already seems to have no
route doesn't stop it, so one that relies on a token that it has never used can be locked out.

It exits with 0 if the gateway's last answer has a later generation and not the named one, so it's safe
to repeat. 2 means an unknown gateway or a bad number, and 3 that `state/` failed. Otherwise it exits
with 1, and standard error says why.

## What's proved, and what's tested

All of this assumes that the services keep the promises in PROTOCOL.md.

### Proved
The proofs are about the gateways' latest answers and the records as they were read. They say nothing
of what has changed since, or of a token that was installed but never used. They take a laptop on a
withdrawn generation to hold the older token that it counts as on.

A laptop has a *route* to management if a wireless or remote-access gateway and a management gateway
both accept its token. A route is *in doubt* if one of them is silent or has been ordered to retire that
generation, or if the laptop would have to go back to an older token. Such a route doesn't count below,
except where it's mentioned. A laptop is *on* the generation that it counts as on, as described above.

Retiring and adding:
- A decision to retire a generation leaves every laptop that had a route to management with one,
  unless it's written off. In a run without `--cut-spare-routes`, only written-off laptops lose a
  token.
- No spare route is cut at a gateway that lists no laptop on a newer generation that it accepts.
- A decision to retire always leaves the gateway a newer generation. It's made on the records that
  were read after taking their lock, so a laptop that has just been reinstated counts.
- A gateway is told to retire only the generation that was decided on, and only after a save of
  records that have the order has succeeded. That save leaves the write-offs as they were, and no
  command's save leaves out an order that it read.
- Each try of an order to add or retire, first or repeated, is decided afresh on records that were
  read for that try.
- A gateway is told to add only the new generation, and only if it has room and nothing as new.
- No decision adds, retires or switches anything at a gateway that is silent, halted or past the new
  generation. At any other, a run decides to add that generation if it's missing, there's room and
  only written-off laptops are listed on a later one. It decides to retire the older of two if no
  laptop keeps it alive, and to switch a laptop that's behind and isn't written off or held back by a
  pilot.

The `retire` command:
- It orders and records nothing but the generation that it names, at the gateway that it names. It adds
  no generation and switches no laptop.
- It chooses exit code 0 only if that gateway's last answer has a later generation, and not the named
  one.
- It decides to retire the generation exactly when all of these hold:
  - It's the older of two, at a gateway that has answered and isn't halted or past the new generation.
  - Every laptop on it is written off, has a route that avoids this gateway, or has no route to lose,
    not even one in doubt.
  - Either no laptop loses a spare route, or spare routes may be cut: this gateway lists a laptop on
    the newer generation and isn't in a pilot for it, and no gateway is halted.

Switching:
- A switch succeeds only if the gateway has said that the laptop connected with the new token, or a
  later one. What's known of a gateway's laptops is taken from its own surveys alone.
- A laptop is always told to keep the token that the gateway last saw it use or, if that's refused, the
  newest older one that's accepted, if any. It's given only the token that the gateway issued for it,
  and is told to connect only after the install has succeeded.
- A run starts work only after it has read the records, and begins no switch for a laptop that it
  knows to be written off. It reads them again after each of the management server's lists of awake
  laptops, before it acts on that list.

Holding back:
- At a gateway that it knows to be halted, a run begins no switch, and no call to add or retire a
  generation. It begins no switch outside the pilot at a gateway that it knows to be in its pilot, and
  none there at all until the records have that pilot.
- If the records have a gateway's pilot and no release, and `new_generation` has been raised, a run
  begins no switch there, for as long as there's a pilot and the gateway accepts that generation and
  an older one. No command's save leaves out a pilot that it read.
- No decision cuts a spare route while any gateway is halted, or at a gateway in its pilot, even for a
  generation that's no longer the new one. What's proved of routes and of the report holds whatever is
  held back.
- The decision to release succeeds just if each named gateway has answered, accepts the new generation,
  and lists on it a pilot laptop that isn't written off. It releases just those gateways, for just that
  generation, and `release` saves nothing else.
- A switch ends as refused just if the server answered the order to connect, and the gateway then
  showed an older generation. No other failure counts towards a halt.
- Recording a refusal adds the laptop to its gateway's row only if it's the first for that generation,
  and halts that gateway just if the row is then `halt_after` long or more. Recording a success empties
  that row alone. Neither lifts a halt or replaces its reason.

The report:
- The laptops that are worked out to keep a generation alive are exactly those that are on it, aren't
  written off and, if its spare routes may be cut, have no other route. Those that are worked out to
  have it as a spare route are all the others on it that aren't written off. Those that are worked
  out to be stranded are exactly those that are listed on a generation that's gone and aren't written
  off.
- The pilot's two lists are worked out to have exactly its laptops that aren't written off, and the
  first has those that the gateway lists on the new generation.
- The gateways that are worked out to still accept a laptop are exactly those whose last answers put
  it on a generation that they accept.
- Unless `state/` or the output fails, the exit code that's chosen for the report is 0 just if every
  gateway has answered with the new generation alone, and no laptop is locked out.

### Only tested
- The HTTP calls, reading rotation.json, and what the saved file holds. Also that the lock is held
  until the save, that a save survives a power cut, and that a run stops if its records are gone.
- The report's text, including which laptops it prints and when it calls a generation retired, and
  that the command then exits with the chosen code.
- That `write-off` and `reinstate` change just the laptops that they name, and that a run notices at
  its next poll. Also that no token is printed or saved.
- That `halt` and `resume` change just the gateways that they name, that `resume` starts a row afresh,
  and that a run notices them and `release` at its next poll and keeps waiting meanwhile.
- That `retire` sends the order that it has decided on, asks again afterwards, and exits with 0 if the
  generation is gone. Also its messages, and that it orders nothing if the generation was gone already.
- That a run saves each pilot that it finds, and does so before it adds the generation.
- That every refusal and success is recorded, and remembered across runs. Also the reason that a run
  gives for a halt, and that it obeys one that it can't save.
- The order of switches, that they begin without waiting for another poll, that a laptop has only one
  at a time, and that a slow gateway doesn't stop the others.
- That an order that's still allowed is tried again, the other retries, the deadline and Ctrl-C.
  `--at-once` and `--poll` are proved to reach the code that visits laptops, but that they're obeyed is
  tested.
- That the work gets finished, and that running it again after a kill carries on.

The tests run the whole command against a fake company that checks for lockouts after every change,
and whose management server reaches only laptops that have a route. They add kills, power cuts, and
lost or late calls, and compare the reports with the truth in generated companies of two to six
gateways, with and without pilots and halts. Scripts also run the built program on two gateways of
each role, on 50,000 laptops, of which it switches 500, with a pilot of 20,000, with 20,000
write-offs, with `retire` during a run, and with an abandoned pilot that's then withdrawn. The generated
companies include laptops on withdrawn generations, and the fake counts a token that a laptop would have
to go back to.

### Checked at run time
A survey counts as no answer if it names another gateway, has no list of laptops, lists one twice,
or has more than two generations or has them out of order. An empty token is refused, and so are
damaged records.

## Known limits

**The program knows only what the gateways tell it.**
- One survey that leaves laptops out is enough to retire their generation, and so to lock them out.
- A newly enrolled laptop passes the pilot, though it has never connected, because its gateway lists it
  on the new generation. It also counts as the sign that lets spare routes be cut.
- A token that was installed but never used can't be seen. So `retire` can lock out a laptop that
  relies on one, and a laptop that's written off may get in at a gateway that the report doesn't name.
  Nor does the report name a gateway that hasn't answered this command.
- A laptop that was enrolled on a withdrawn generation never held the older token, but still keeps it
  alive. It can't be switched there, and stays in the report until you enroll it again or write it off.
- The brake doesn't count a switch whose reply to `/connect` was lost. So it never trips if a bad token
  also cuts off that reply.

**An order to retire isn't the same as a retirement.**
- An order that wasn't carried out can't be withdrawn. No route counts on that generation from then
  on, so the order can stop a retirement at another gateway.
- The log says "retired" before the gateway has shown it, as soon as the order is answered with success.
  The report and the exit code wait for the gateway to show it.

**A run depends on its folder and its machine.**
- A run doesn't notice edits to rotation.json, though `status` does. Stop the run and start it again.
- `halt` and `write-off` need every key, though they call no service. So do `resume` and `reinstate`.
- A run stalls while nobody reads its standard error, as under `2>&1 | less`, and can miss its deadline.
- A run can't tell if `state/records.json` alone is removed, and another command starts fresh records
  before the run next reads them. It does notice when the whole folder is replaced, because
  `state/run.lock` goes with it. So removing that lock ends a run too.
- Replies have no size limit, so a broken service can use as much memory as it can send in ten seconds.
- `--at-once` isn't held to the limit on open files. If none is left to read the records with, the run
  ends with 3 and no report, and says to raise the limit. The default fits in 256.
- Versions that didn't save their pilots refuse today's records as damaged. If you upgrade from one
  during a pilot, give `run --deadline 0s` before you raise `new_generation`.
