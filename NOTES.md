# Notes

## Open questions
- **What do the gateways and laptops speak?** The spec doesn't say, so the command defines a small
  HTTP protocol, in PROTOCOL.md. Real equipment needs an adapter that keeps the promises there.
- **What is a route to management?** We take it to be one wireless or remote-access gateway plus one
  management gateway, both of which accept the laptop's token.
- **May an absent laptop lose one of two routes?** The spec allows it, but a retirement can't be
  undone, and a short deadline at night would take the wireless from the whole fleet. So by default
  a generation stays while any laptop is on it. With `--cut-spare-routes`, it is retired at the
  deadline if each of those laptops has another route.

## Rules that must always hold
1. No laptop loses its last accepted route to management, unless I have written it off.
2. A laptop counts as switched only after the gateway has seen it connect with the new token.
3. A laptop's working token is never replaced without a way back to it.
4. No gateway is asked to accept a third generation, or to give up its newest.
5. The report names exactly the laptops that keep each old generation alive, and calls a generation
   retired only when its gateway no longer accepts it.
6. Killing the command, or losing a call or its reply, breaks none of these, and running it again
   carries on.
