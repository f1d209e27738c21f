# What the gateways and the management server have to do

Calls are JSON over HTTP, with the service's key as a bearer token. Any status but 2xx is a failure.
A call has ten seconds. Every call must be safe to repeat, and may arrive after a later one.

A *generation* is a whole number, and a later one is larger. Each laptop has its own token for each
gateway and generation, and has the same name at every service.

## A gateway

`GET /status` answers `{"gateway": "wifi", "generations": [1, 2], "laptops": {"ann": 2, "bo": 1}}`.
- `gateway` is its name in rotation.json.
- `generations` are the ones that it accepts: at most two, in ascending order.
- `laptops` has **every** laptop that is enrolled there, with the generation of its latest
  successful connection, even if that has been retired. One that has never connected has the
  generation that it was enrolled on. New laptops are enrolled on the newest generation.

`PUT /generations/2` starts accepting that generation. The gateway refuses a third.

`DELETE /generations/1` stops accepting that generation.

## The management server

`GET /awake` answers `{"laptops": ["ann"]}`, the laptops that it can reach now.
