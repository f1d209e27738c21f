# rotate

`rotate` is a command for an IT team that has to replace the access tokens on a fleet of laptops.
Many laptops are asleep for most of the day, and one whose old token is retired too soon can no
longer be reached to get a new one. So `rotate` switches each laptop when it wakes, and keeps the
old tokens working until no laptop needs them. At a deadline that you choose, it reports what it has
retired, and which laptops it's still waiting for.

## How a rotation works

A laptop has a token for each *gateway* that it uses. A gateway gives office wireless, remote access
or access to the management server, and a company may have several of each. Tokens come in numbered
*generations*, and a gateway accepts at most two generations at once. At each gateway, a *run* of
the command does three things:

1. It adds the new generation beside the old one.
2. It *switches* each laptop as it wakes. The management server installs the new token beside the
   old one, and the switch counts once the gateway has seen the laptop connect with it.
3. It *retires* the old generation once no laptop is on it. That can't be undone.

The run learns which generation each laptop is on by *surveying* the gateways at every poll.

A laptop has a *route* to management if both a management gateway and a wireless or remote-access
gateway accept its tokens. Without a route, it can't be given a new token. If it would still have a
route without some gateway, as when it has both wireless and remote access, then the route through
that gateway is a *spare route*. The program doesn't take away a laptop's last route unless you have
*written off* that laptop, and it cuts a spare route only if you ask it to.

## Try it

You need `stet` and Python 3. From the top of this project, these commands build the program, start
a pretend company that lasts for five minutes, and run a rotation. Ann's laptop is always awake,
bo's wakes for a few seconds at a time, and cy's never does.

    stet build -o tmp/rotate
    python3 test/company.py tmp/demo &
    sleep 1; cd tmp/demo
    ../rotate run --deadline 15s --poll 1s

Progress goes to standard error. After 15 seconds, this report goes to standard output, with your
own time in it:

    wifi accepts generation 2.
      Generation 1 is retired (ordered at 2027-01-08T21:21:25.949935Z).
    vpn accepts generations 1 and 2.
      Generation 1 is kept alive by 1 laptop:
        cy: absent, no other route
    mdm accepts generations 1 and 2.
      Generation 1 is kept alive by 1 laptop:
        cy: absent, no other route
    The rotation is unfinished.

Cy doesn't use the wireless, so that gateway is done. To give up on cy and finish the other two,
write that laptop off and run the rotation again:

    ../rotate write-off cy --reason "left in a taxi"
    ../rotate run --deadline 15s --poll 1s

The report now ends with these lines:

    Written off: cy: left in a taxi
    Every old generation is retired.

## Running a rotation

Your gateways and your management server have to speak [PROTOCOL.md](PROTOCOL.md), so real equipment
needs an adapter that keeps the promises there. Make a folder for the fleet, and put a
`rotation.json` in it:

    {
      "new_generation": 2,
      "server": "https://fleet.example.com",
      "gateways": [
        {"name": "wifi", "role": "wireless", "url": "https://wifi.example.com"},
        {"name": "vpn", "role": "remote_access", "url": "https://vpn.example.com"},
        {"name": "mdm", "role": "management", "url": "https://mdm.example.com"}
      ]
    }

Put each gateway's API key in `keys/gateway-NAME`, and the server's in `keys/server`. Then give
these commands in that folder. All but `run` also work while a run is going on, and the run notices
what they have done at its next poll.

| Command | What it does |
|-|-|
| `run --deadline WHEN` | It works until the rotation is done, or until a time such as `8h` or `2027-03-05T17:00:00Z`, and prints the report. Run it again to carry on. `run --help` lists its options. |
| `status` | It prints the report, and changes nothing. |
| `write-off LAPTOP… --reason TEXT` | It stops runs from waiting for these laptops, and from giving them tokens. |
| `reinstate LAPTOP…` | It undoes a write-off, but not a retirement that the write-off allowed. |
| `release GATEWAY…` | It lets the other laptops follow [the pilot](#trying-new-tokens-on-a-few-laptops-first) at these gateways. |
| `halt GATEWAY… --reason TEXT` | It stops all change at these gateways, even in a later rotation. A switch that has begun is finished. |
| `resume GATEWAY…` | It undoes a halt. |
| `retire GATEWAY GENERATION` | It retires an old generation [at once](#retiring-a-generation-that-has-leaked), without waiting for laptops that have another route. |

The program keeps its *records* in `state/`. They hold your write-offs, halts and releases, and what
runs have to remember, such as their orders to retire. Keep that folder, and use just the one for a
fleet. If the records go away during a run, the run begins nothing more, and exits with 3.

| Exit code | What it means |
|-|-|
| 0 | The command succeeded. For `run` and `status`, every old generation is retired and no laptop is locked out. |
| 1 | The rotation is unfinished, a laptop is locked out, or `release` or `retire` couldn't do its job. |
| 2 | There's a mistake in the command or the setup, or another run is using the folder. |
| 3 | The program couldn't use `state/`, or couldn't print the report. |

A laptop is *locked out* if it isn't written off, some gateway no longer accepts its token, and it
has no route. That happens if you reinstate it too late. Once every old generation is retired, the
report's last line counts such laptops.

A write-off revokes nothing. The report names each gateway whose last answer shows that the laptop
can still get in, even by going back to an older token:

    Written off: bo: stolen (still accepted at wifi, vpn, mdm)

### Trying new tokens on a few laptops first

A switch can't be undone, so rotation.json has two optional keys that limit what bad tokens can do:

      "pilot": ["ann", "bo"],
      "halt_after": 3

The *pilot* is the laptops that go first. A gateway is *in its pilot* while it accepts both the new
generation and an older one, and you haven't released it for the new one. Only the pilot's laptops
are switched there, but an old generation that nobody needs is still retired.

When you're satisfied, give `release`. Each gateway that you name has to answer, accept the new
generation, and list on it a pilot laptop that isn't written off. Otherwise the command names those
that fell short, and releases none.

`halt_after` sets a *brake*. A laptop is *refused* if the management server says that it has tried
its new token, and the gateway then still lists it on an older one. A run halts a gateway when that
many laptops in a row have been refused there. Only a laptop's first refusal at a gateway and
generation counts, and a successful switch there or a `resume` starts the row afresh. Switches that
have begun are finished, so more laptops than that may try a bad token, unless you give
`--at-once 1`.

The report shows both under the gateway:

    vpn accepts generations 1 and 2.
      Halted: new tokens were refused for ann, bo, cy
      In its pilot. Switched: none. Not switched: ann, bo, cy.

### Giving up on a bad generation

Raising `new_generation` doesn't end a pilot that a run has found. While rotation.json has a pilot,
and the gateway accepts the unreleased generation and an older one, the gateway stays in its pilot
for that generation. Not even the pilot's laptops are switched there, and the report says:

      Generation 2 was never released, so no laptop is moved to it.

If that generation was good after all, put the number back, release the gateway, and raise the
number again. If it was bad, you have to *withdraw* it by hand, since the program never retires a
gateway's newest generation. Stop any run, set `new_generation` to a higher number than the bad one,
and send each gateway `DELETE /generations/2` yourself.

A laptop whose token stops working goes back to the older ones that it holds. So one that a gateway
lists on a generation that it doesn't accept *counts as on* the newest older one that it does
accept, if there is one. The laptop keeps that generation alive, and the report lists it there as
well as under "no longer accepts". Never add a generation between the two, because the laptop would
count as on a token that it never held.

### Cutting spare routes at the deadline

Ordinarily a generation stays while any laptop that isn't written off is on it. With
`run --cut-spare-routes`, a generation is also retired at the deadline if all of its laptops have
another route. A later run switches them by that other route when they wake.

No spare route is cut while any gateway is halted, at a gateway that's in its pilot, or before the
gateway lists some laptop on the newer generation. That laptop is taken as the sign that the new
tokens work.

With this option, the report lists the laptops that keep a generation alive, and then those for
which it's a spare route. A laptop that's listed at two gateways may be able to spare only one of
them.

### Retiring a generation that has leaked

`retire vpn 1` retires generation 1 at once, if it's the older of two that vpn accepts. The laptops
that are still on it aren't written off, and a run switches them when they wake. The command leaves
alone a gateway that doesn't answer, is halted, or has a later generation than `new_generation`. It
cuts spare routes only where `--cut-spare-routes` would be allowed to.

It orders nothing if a laptop that isn't written off might lose its last route, and it names those
laptops:

    rotate: can't retire generation 1 at mdm:
      These laptops have no other route to management. Have a run switch them, or write them off:
        bo

It exits with 0 if the gateway's last answer has a later generation and not the named one, so it's
safe to repeat. If it exits with 1, standard error says why.

## Known limits

**The program knows only what the gateways tell it.**
- One survey that leaves laptops out is enough to retire their generation, and so to lock them out.
- A newly enrolled laptop passes the pilot, though it has never connected, because its gateway lists
  it on the new generation. It also counts as the sign that lets spare routes be cut.
- A token that was installed but never used can't be seen. So `retire` can lock out a laptop that
  relies on one, and a laptop that's written off may get in at a gateway that the report doesn't
  name. Nor does the report name a gateway that hasn't answered this command.
- A laptop that was enrolled on a withdrawn generation never held the older token, but still keeps
  it alive. It can't be switched there, and stays in the report until you enroll it again or write
  it off.
- The brake doesn't count a switch whose reply to `/connect` was lost. So it never trips if a bad
  token also cuts off that reply.

**An order to retire isn't the same as a retirement.**
- An order that wasn't carried out can't be withdrawn. No route counts on that generation from then
  on, so the order can stop a retirement at another gateway.
- The log says "retired" before the gateway has shown it, as soon as the order is answered with
  success. The report and the exit code wait for the gateway to show it.

**A run depends on its folder and its machine.**
- A run doesn't notice edits to rotation.json, though `status` does. Stop the run and start it
  again.
- `halt` and `write-off` need every key, though they call no service. So do `resume` and
  `reinstate`.
- A run stalls while nobody reads its standard error, as under `2>&1 | less`, and can miss its
  deadline.
- A run can't tell if `state/records.json` alone is removed, and another command starts fresh
  records before the run next reads them. It does notice when the whole folder is replaced, because
  `state/run.lock` goes with it. So removing that lock ends a run too.
- Replies have no size limit, so a broken service can use as much memory as it can send in ten
  seconds.
- `--at-once` isn't held to the limit on open files. If none is left to read the records with, the
  run ends with 3 and no report, and says to raise the limit. The default fits in 256.
- Versions that didn't save their pilots refuse today's records as damaged. If you upgrade from one
  during a pilot, give `run --deadline 0s` before you raise `new_generation`.

## What's proved, and what's only tested

`stet prove` checks the proofs, and `stet test --scripts` runs the tests. All of them assume that
the services keep the promises in PROTOCOL.md.

### Proved

The proofs are about the gateways' latest answers, and the records as they were read. They say
nothing of what has changed since. They take a laptop to hold the token that it counts as on, and
"on" below means that. A route is *in doubt* if one of its gateways is silent or has been ordered to
retire that generation, or if the laptop would have to go back to an older token. Such a route
doesn't count below, except where it's mentioned.

**Retiring a generation locks nobody out.**
- A decision to retire leaves every laptop that had a route with one, unless it's written off. It
  also leaves the gateway a newer generation.
- In a run without `--cut-spare-routes`, only written-off laptops lose a token.
- No decision cuts a spare route while any gateway is halted, at a gateway in its pilot (even for a
  generation that's no longer the new one), or at one that lists no laptop on a newer generation
  that it accepts.
- A gateway is told to retire only the generation that was decided on, and only after the order has
  been saved. That decision is made on records that were read after taking their lock, so a laptop
  that has just been reinstated counts.
- Saving an order leaves the write-offs as they were, and no command's save leaves out an order or a
  pilot that it read.

**A switch keeps a way back, and counts only when the gateway has seen it.**
- A laptop is told to keep the token that the gateway last saw it use. If the gateway no longer
  accepts that one, but accepts an older one, the laptop is told to keep the newest of those.
- A laptop is given only the token that the gateway issued for it, and is told to connect only after
  the install has succeeded.
- A switch succeeds only if the gateway has said that the laptop connected with the new token, or a
  later one. What's known of a gateway's laptops comes from its own surveys alone.

**What you hold back stays held back.**
- A run starts work only after it has read the records. It reads them again after each of the
  management server's lists of awake laptops, before it acts on that list.
- Each try of an order to add or retire, first or repeated, is decided afresh on records that were
  read for that try.
- No decision adds, retires or switches anything at a gateway that is silent, halted or past the new
  generation. A run begins no switch for a laptop that it knows to be written off.
- At a gateway that a run knows to be in its pilot, it begins no switch outside the pilot, and none
  at all until the records have that pilot. If `new_generation` is then raised with no release, it
  begins no switch there for as long as there's a pilot and the gateway accepts that generation and
  an older one.
- The decision to release succeeds exactly when each named gateway has answered, accepts the new
  generation, and lists on it a pilot laptop that isn't written off. It releases just those
  gateways, for just that generation, and `release` saves nothing else.

**A run decides to do the work that's due.** This is about gateways that have answered, and aren't
halted or past the new generation.
- It decides to add the new generation if that's missing, there's room, and only written-off laptops
  are listed on a later one. A gateway is told to add no other generation, and only if it has room
  and nothing as new.
- It decides to switch a laptop that's behind, unless it's written off or held back by a pilot.
- It decides to retire the older of two generations if no laptop keeps it alive.

**The brake counts only refusals.**
- A switch ends as refused exactly when the server answered the order to connect, and the gateway
  then listed an older generation. No other failure counts towards a halt.
- Recording a refusal adds the laptop to its gateway's row only if it's the first for that
  generation, and halts the gateway exactly when the row is then `halt_after` long or more.
  Recording a success empties that row alone. Neither lifts a halt or replaces its reason.

**`retire` does only what it's told.**
- It orders and records nothing but the generation that it names, at the gateway that it names. It
  adds no generation, and switches no laptop.
- It chooses exit code 0 only if that gateway's last answer has a later generation, and not the
  named one.
- It decides to retire the generation exactly when all of these hold:
  - It's the older of two, at a gateway that has answered and isn't halted or past the new
    generation.
  - Every laptop on it is written off, has a route that avoids this gateway, or has no route to
    lose, not even one in doubt.
  - Either no laptop loses a spare route, or spare routes may be cut there, as described above.

**The lists behind the report are exact, whatever is held back.** Printing them is only tested.
- The laptops that keep a generation alive are those that are on it, aren't written off and, if its
  spare routes may be cut, have no other route. Those that have it as a spare route are all the
  others on it that aren't written off.
- The laptops whose tokens are no longer accepted are those that are listed on a generation that's
  gone, and aren't written off.
- The pilot's two lists have its laptops that aren't written off, and the first has those that the
  gateway lists on the new generation.
- The gateways that still accept a laptop are those whose last answers put it on a generation that
  they accept.
- Unless `state/` or the output fails, the exit code that's chosen for the report is 0 exactly when
  every gateway has answered with the new generation alone, and no laptop is locked out.

### Only tested

- The rotation gets finished, and running it again after a kill carries on.
- The HTTP calls are right, rotation.json is read correctly, and the saved file holds the records.
- The records' lock is held until the save, a save survives a power cut, and a run stops if its
  records are gone.
- The report prints the right laptops, and calls a generation retired at the right time. The command
  then exits with the chosen code, or with 3 after a failure. No token is printed or saved.
- `write-off`, `reinstate`, `halt` and `resume` change just what they name, and `resume` starts a
  row afresh. A run notices these and `release` at its next poll, and keeps waiting meanwhile.
- `retire` sends the order that it has decided on, asks again afterwards, and exits with 0 if the
  generation is gone. It orders nothing if the generation was gone already, and its messages are
  right.
- A run saves each pilot that it finds, and does so before it adds the generation.
- Every refusal and success is recorded, and remembered across runs. A run gives the right reason
  for a halt, and obeys one that it can't save.
- Switches go in the right order, and begin without waiting for another poll. A laptop has only one
  at a time, and a slow gateway doesn't stop the others.
- An order that's still allowed is tried again, and so are the other calls that fail. The deadline,
  Ctrl-C, `--at-once` and `--poll` are obeyed.

The tests run the whole command against a fake company, which checks for lockouts after every
change. They add kills, power cuts, and lost or late calls. They also compare the reports with the
truth in generated companies of two to six gateways, with pilots, halts and withdrawn generations.
Scripts run the built program over real HTTP, on fleets of up to 50,000 laptops.

### Checked as the program runs

A survey counts as no answer if it names another gateway, has no list of laptops, lists one twice,
or has more than two generations or has them out of order. An empty token isn't installed, and
damaged records aren't used.

## Finding your way in the code

[NOTES.md](NOTES.md) has the rules that must always hold, and the finer ones that this page leaves
out.

- `src/main.stet` starts the commands, which are in `src/commands/`. `rotation.stet` has the course
  of a run, in which `tending.stet` looks after each gateway and `visiting.stet` looks after the
  laptops.
- `fleet.stet` defines routes and pilots. The decisions that rest on it are in `generations.stet`,
  `switching.stet`, `retiring.stet` and `releasing.stet`, and the brake is in `braking.stet`.
- `src/scenes/` has the tests of the whole command, a file for each subject, and
  `src/scenes/helpers/` has the fake company. `test/` has the scripts.
