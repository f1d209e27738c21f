# Reviews

## 2027-01-09, at 9a7d4a5

I ran the built program against test/company.py, with failing and slow calls added. Unless it says
otherwise, each case starts with the ticket's company: wifi, vpn and mdm accept 1 and 2, ann is awake
and on 2, and bo is asleep and on 1.

### Bug: an order is sent again to a gateway after it has been halted
**Input.** `write-off bo --reason oops`, and then `run --deadline 28s --poll 200ms`. mdm answers the
first `DELETE /generations/1` with 503 and `Retry-After: 25`, and doesn't carry it out. A second later,
the operator sees the mistake and gives `halt mdm --reason "wrong laptop"` and `reinstate bo`. Both exit
with 0. (wifi and vpn were halted beforehand, so that only mdm was in play.)

**Right answer.** mdm gets no second order, and goes on accepting 1. NOTES.md says that a halt "also
stops a retirement that was ordered before it from being sent, or sent again", and README.md that it
stops all change but a switch that has begun. That's what happens if mdm answers 500.

**What it did.** It sent a new `DELETE` 24 seconds, or 120 polls, after the halt. mdm retired generation
1, and bo was locked out. The report has both `Halted: wrong laptop` and `Generation 1 is retired`.

An order also goes to a halted gateway:
- when the first `DELETE` gets no answer. The second is sent 10 seconds after it.
- from `retire vpn 1`, after either a 503 with `Retry-After: 5` or no answer. It exits with 0.
- to add a generation. With the gateways on 1 alone, and that 503 for vpn's first `PUT /generations/2`,
  a run added 2 at vpn 4 seconds after `halt vpn`.

### For the owner to decide
1. **`retire` can lock out a laptop that has a token it never used** (NOTES.md's second question). bo
   is given mdm's token 2, and sleeps before it connects. After `write-off bo`, `retire mdm 1` and
   `reinstate bo`, it can still reach management with that token. `retire vpn 1` and `retire wifi 1`
   then both exit with 0 and no warning, and bo has no way in, though it isn't written off.
2. **A leak can be kept open by something unrelated** (NOTES.md's first question). `retire vpn 1` exits
   with 1 while mdm is halted or down, while vpn is in its pilot, or until a laptop is on 2 at vpn,
   though bo would keep wifi. `retire mdm 1` is refused until every sleeper is switched or written off.
   A hanging wifi delayed `retire vpn 1` by 30 seconds, even with no laptop on 1 at vpn.
3. **A newly enrolled laptop counts as the sign that new tokens work, for `retire` too.** With every new
   vpn token broken, and one laptop enrolled on 2 that had never connected, `retire vpn 1` exited with
   0 and left nobody able to use vpn.
4. **An order that wasn't carried out can't be withdrawn, and a run doesn't send it again** while
   laptops are on that generation. After the ticket's case C, vpn's leaked generation stayed accepted
   through a run, and `retire wifi 1` was refused because of that order.
5. **A run's log says `vpn: retired generation 1` without checking.** If vpn answers the order with
   success but goes on accepting 1, that line comes at every poll. The report and exit code are right.

### Also tried, with nothing wrong
- `retire` with odd numbers and names, repeated, killed during its order, and twice at a full gateway
  during a two-step rotation. Four of them at once beside `run --cut-spare-routes`, 40 times.
- Laptop names that are empty, `..` or 3,000 bytes long, or have spaces, `+`, `&`, `%`, `/` or a newline.
  URLs with a path, redirects, and replies that echo or garble a token.
- Records that are cut short, empty or reached through a link, a misspelled key in rotation.json, and
  huge values of `--poll` and `--at-once`. A key that links to outside `keys/` is refused with 2.
- Switching 20,000 laptops (30 s, with 5 s of CPU), and saving 10,000 refusals. With 200,000 laptops and
  50,000 write-offs, each command took under 2 s.

## 2027-01-09, a second review, at 35bf8a6

I looked where the review above didn't: at a second rotation, at things that change under a run, and
at the gaps that README.md and NOTES.md name. I ran the built program against test/company.py, with
slow and failing calls added. Each case starts with wifi, vpn and mdm accepting generation 1 alone,
and with ann awake.

### Bug 1: after a bad generation is withdrawn, a plain run locks out the laptops that tried it
**Input.** With `"pilot": ["bo"]`, a run switches bo to 2, telling it to keep 1. bo goes to sleep.
Generation 2 turns out to be bad, or leaks. `retire mdm 2` refuses, so the operator sends mdm
`DELETE /generations/2` by hand. mdm then accepts only 1, and still lists bo on 2, as PROTOCOL.md says
it must. The operator sets `new_generation` to 3 and the pilot to ann, and gives
`run --deadline 2s --poll 100ms`.

**Right answer.** mdm keeps 1 until bo has been switched, and the report names bo as keeping it alive.
bo still holds token 1, and PROTOCOL.md has it go back to that when 2 is refused, so it's bo's last
route. SPEC.md and rules 1 and 5 of NOTES.md protect that route. It isn't the known gap about a token
that was never used, and every service kept its promises.

**What it did.** It retired 1 at mdm as soon as ann had switched. bo holds 1 and 2, mdm accepts only 3,
and bo is locked out, with no write-off and no `--cut-spare-routes`. With 2 withdrawn at all three
gateways, `status` beforehand said that only ann kept 1 alive, and called bo's token no longer accepted.

The way back is wrong too (rule 3). With 2 withdrawn at vpn, and bo awake on wifi, the run installed
vpn's token 3 with `"keep": 2`. That lets bo discard 1, which is its only vpn token that works.

### Bug 2: a run that can't reach its records forgets every halt and write-off, and carries on
**Input.** `state` is a link to a folder elsewhere, as on a share. cy is awake, and bo is asleep.
`write-off cy --reason stolen`, `halt vpn --reason audit`, and `run --deadline 3s --poll 200ms`. A
second later the linked folder goes away. (I renamed it.)

**Right answer.** The run ends with 3, and changes nothing more. NOTES.md says that records that can't
be read end the run, and that a write-off lasts until it's undone. A new `run` in that state does exit
with 3.

**What it did.** At its next poll it added generation 2 at the halted vpn, switched ann there, and gave
the stolen cy new tokens at all three gateways. It logged no warning, and its report had no `Halted` or
`Written off` line. `status` also prints a report, with no warning, while the link is broken.

`mv state state.old` during a run does the same, with no link. An outage of one second was enough to
add and switch at vpn, and the report then said `Halted: audit` as if that had been obeyed.

### Bug 3: a poll that begins after a write-off or a halt can still start a switch that it forbids
**Input.** bo is asleep. The management server takes one second to answer `GET /awake`.
`run --deadline 17s`, with the default poll of 5s. At 10.5 s, `write-off bo --reason stolen` exits with
0. At 11.5 s, bo wakes. The run next asks who is awake at 12 s.

**Right answer.** bo gets no token. NOTES.md and README.md say that a run notices a write-off at its
next poll, and `run --help` calls asking the server a poll. That one began 1.5 s after the write-off.

**What it did.** At 13 s it switched bo at all three gateways. So a laptop that was written off while
asleep kept its access through the rotation. The run exited with 0, and its report did say
`still accepted at wifi, vpn, mdm`. With `halt vpn` in place of the write-off, it switched bo at vpn.
This is the least of the three, since the switch came within one `--poll` of the command.

### For the owner to decide
1. **Raising `new_generation` sends a generation that was never released to the whole fleet.** With one
   of 100 laptops on 2 in its pilot, I set it to 3. The next run moved the other 99 to 2, since moves
   between old generations aren't held back. So there's no safe way to give up on a bad or leaked new
   generation: it's this, or the withdrawal in bug 1. `retire mdm 2` says "A run has to add a later one
   first", which leads here.
2. **A run doesn't notice changes to rotation.json, and nothing says so.** I added a pilot during a
   run. `status` said `In its pilot`, and the run then switched all 50 other laptops.
3. **A newly enrolled laptop passes the pilot.** ann's new vpn token was refused, and the only other
   pilot laptop was enrolled on 2 and had never connected. The report called that one `Switched`, and
   `release vpn` exited with 0. Rule 2 says otherwise, but PROTOCOL.md gives no way to tell.
4. **The brake never trips if a bad token also cuts off the reply to `/connect`.** With `halt_after` 3
   and `--at-once 1`, all 200 laptops tried a bad vpn token, and vpn wasn't halted.
5. **A write-off covers a replacement of the same name.** A new bo, awake throughout the next rotation,
   was locked out by a run that exited with 0. Its report had just the old `Written off: bo: stolen`.
6. **One wrong survey is enough to retire.** mdm answered one poll with `"laptops": {}`, against
   PROTOCOL.md. The run, which had seen 500 sleepers there a poll earlier, retired 1 and locked them out.
7. **A stolen laptop's unused token isn't reported.** bo was given vpn's token 2, didn't connect, and
   was written off. The run exited with 0 and didn't name vpn, though bo holds a token that vpn accepts.
8. **`halt` and `write-off` need every key,** though they call no service. With wifi's key missing,
   both exit with 2. Also, the locks in `state/` are made with mode 0600, so a colleague probably can't
   halt your run. I couldn't try a second user.
9. **A run stops working, and misses its deadline, while nobody reads its standard error,** as under
   `2>&1 | less`.

### Also tried, with nothing wrong
- Odd and huge deadlines, `--deadline 0s` 100 times, `nohup`, Ctrl-C between the tries of an order, and
  a full standard output or error. Generations up to 2^63 - 1.
- Replies that are 204, chunked or ended by closing, or have extra fields. rotation.json with a byte
  order mark, CRLF, a repeated key or a password in a URL.
- Names with `#`, `?`, `;`, NUL or emoji, or that differ only by case or Unicode form, and arguments that
  aren't UTF-8. A name that's broken Unicode (a lone surrogate) is never switched, but is reported.
- `halt` while a run saves refusals without pause, at 50,000 laptops: it took 0.3 s at most.
- Years of retirements in the records, with up to 100 gateways. The slowest was a cut at 40 gateways of
  20,000 laptops, in 25 s. Memory and open files stayed level over 120,000 calls.
