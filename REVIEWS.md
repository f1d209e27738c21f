# Reviews

## 2027-01-09, at 9a7d4a5

I ran the built program against test/company.py, with failing and slow calls added. Unless it says
otherwise, each case starts with the ticket's company: wifi, vpn and mdm accept 1 and 2, ann is awake
and on 2, and bo is asleep and on 1.

### Bug: an order is sent again to a gateway after it has been halted
**Input.** `write-off bo --reason oops`, and then `run --deadline 28s --poll 200ms`. mdm answers the
first `DELETE /generations/1` with 503 and `Retry-After: 25`, and doesn't carry it out. A second later,
the operator sees the mistake and gives `halt mdm --reason "wrong laptop"` and `reinstate bo`. Both exit
with 0. (wifi and vpn were halted beforehand, so that only mdm was in play.)

**Right answer.** mdm gets no second order, and goes on accepting 1. NOTES.md says that a halt "also
stops a retirement that was ordered before it from being sent, or sent again", and README.md that it
stops all change but a switch that has begun. That's what happens if mdm answers 500.

**What it did.** It sent a new `DELETE` 24 seconds, or 120 polls, after the halt. mdm retired generation
1, and bo was locked out. The report has both `Halted: wrong laptop` and `Generation 1 is retired`.

An order also goes to a halted gateway:
- when the first `DELETE` gets no answer. The second is sent 10 seconds after it.
- from `retire vpn 1`, after either a 503 with `Retry-After: 5` or no answer. It exits with 0.
- to add a generation. With the gateways on 1 alone, and that 503 for vpn's first `PUT /generations/2`,
  a run added 2 at vpn 4 seconds after `halt vpn`.

### For the owner to decide
1. **`retire` can lock out a laptop that has a token it never used** (NOTES.md's second question). bo
   is given mdm's token 2, and sleeps before it connects. After `write-off bo`, `retire mdm 1` and
   `reinstate bo`, it can still reach management with that token. `retire vpn 1` and `retire wifi 1`
   then both exit with 0 and no warning, and bo has no way in, though it isn't written off.
2. **A leak can be kept open by something unrelated** (NOTES.md's first question). `retire vpn 1` exits
   with 1 while mdm is halted or down, while vpn is in its pilot, or until a laptop is on 2 at vpn,
   though bo would keep wifi. `retire mdm 1` is refused until every sleeper is switched or written off.
   A hanging wifi delayed `retire vpn 1` by 30 seconds, even with no laptop on 1 at vpn.
3. **A newly enrolled laptop counts as the sign that new tokens work, for `retire` too.** With every new
   vpn token broken, and one laptop enrolled on 2 that had never connected, `retire vpn 1` exited with
   0 and left nobody able to use vpn.
4. **An order that wasn't carried out can't be withdrawn, and a run doesn't send it again** while
   laptops are on that generation. After the ticket's case C, vpn's leaked generation stayed accepted
   through a run, and `retire wifi 1` was refused because of that order.
5. **A run's log says `vpn: retired generation 1` without checking.** If vpn answers the order with
   success but goes on accepting 1, that line comes at every poll. The report and exit code are right.

### Also tried, with nothing wrong
- `retire` with odd numbers and names, repeated, killed during its order, and twice at a full gateway
  during a two-step rotation. Four of them at once beside `run --cut-spare-routes`, 40 times.
- Laptop names that are empty, `..` or 3,000 bytes long, or have spaces, `+`, `&`, `%`, `/` or a newline.
  URLs with a path, redirects, and replies that echo or garble a token.
- Records that are cut short, empty or reached through a link, a misspelled key in rotation.json, and
  huge values of `--poll` and `--at-once`. A key that links to outside `keys/` is refused with 2.
- Switching 20,000 laptops (30 s, with 5 s of CPU), and saving 10,000 refusals. With 200,000 laptops and
  50,000 write-offs, each command took under 2 s.
