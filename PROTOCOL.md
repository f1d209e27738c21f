# What the gateways and the management server have to do

Calls are JSON over HTTP, with the service's key as a bearer token. Any status but 2xx is a failure.
A call has ten seconds. Every call must be safe to repeat, and may arrive after a later one.

A *generation* is a whole number, and a later one is larger. Each laptop has its own token for each
gateway and generation, and has the same name at every service.

## A gateway

`GET /status` answers `{"gateway": "wifi", "generations": [1, 2], "laptops": {"ann": 2, "bo": 1}}`.
- `gateway` is its name in rotation.json.
- `generations` are the ones that it accepts: at most two, in ascending order.
- `laptops` has **every** laptop that is enrolled there, with the generation of its latest
  successful connection, even if that has been retired. One that has never connected has the
  generation that it was enrolled on. New laptops are enrolled on the newest generation.

`PUT /generations/2` starts accepting that generation. The gateway refuses a third.

`DELETE /generations/1` stops accepting that generation.

`POST /tokens` with `{"laptop": "bo", "generation": 2}` answers `{"token": "…"}`, and the same token
if it's asked again.

`GET /connection?laptop=bo` answers `{"generation": 1}`, which is that laptop's entry in `/status`.
A connection is recorded before the laptop is told that it succeeded.

## The management server

`GET /awake` answers `{"laptops": ["ann"]}`, the laptops that it can reach now. A name may be
repeated.

`POST /install` with `{"laptop": "bo", "gateway": "wifi", "generation": 2, "token": "…", "keep": 1}`
stores the token on the laptop, **beside** its token of generation `keep`. It succeeds only once both
would survive a restart, and it changes nothing if the laptop doesn't have that one or can't hold
both. The laptop may discard tokens older than `keep`, and no others. So it must be able to hold
**three** tokens for a gateway, since it may have one that it was given but never connected with.
One that can't keeps its working token, and stays in the report.

`POST /connect` with `{"laptop": "bo", "gateway": "wifi", "generation": 2}` has the laptop connect
with that token, and answers when it has tried. If that fails, the laptop goes back **by itself** to
the token that it kept. Whenever one of its tokens is refused it tries the others that it holds,
since it may have slept through the answer to a connection that the gateway recorded.
An order to connect with an older token than the one in use is ignored.
