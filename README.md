# Rover activity dictionary

This is an HTTP service for planning a Mars rover's days, which are called sols. Instrument teams
define the rover's activities, with what each one costs and needs, and planners save sequences of them.

The service expands each sequence into a timeline with battery and memory levels, and traces every
violation to the planner's own step. A sequence may start where another ends. When a team revises an
activity, or a planner changes a sequence, it reports which sequences stop working and at what second.

## Running it

Build it and start it from the project's folder:

    stet build
    tmp/main

It listens on http://127.0.0.1:8080 and keeps its data in data/. HOST, PORT and DATA change those.
Reports are read from the disk, where it also holds up to 350 MB in reserve. The rest of the data has
to fit in half of the machine's memory, or of STET_MEMORY if that's set.

## A first session

Run these in order, in another POSIX shell, against a server that has no data yet. First sign up,
found a team, declare a state and define three activities:

```sh
TOKEN=$(curl -s 127.0.0.1:8080/join --json '{"name": "ann", "password": "a long password"}' |
  sed 's/.*"token":"\([^"]*\)".*/\1/')
api() { curl -s -X "$1" "127.0.0.1:8080$2" -H "Authorization: Bearer $TOKEN" ${3:+--json "$3"}; echo; }

api POST /teams '{"name": "camera"}'
api PUT /states/mast '{"team": "camera", "values": ["up", "down"]}'
api PUT /activities/raise '{"team": "camera", "duration": 20, "leaves": {"mast": "up"}}'
api PUT /activities/image '{"team": "camera",
  "parameters": {"filter": {"type": "choice", "choices": ["red", "blue"], "default": "red"}},
  "duration": "if(filter == red, 10, 15)", "energy": "2 * duration", "data": 100,
  "requires": {"mast": "up"}}'
api PUT /activities/panorama '{"team": "camera",
  "parameters": {"frames": {"type": "integer", "min": 1, "max": 36}},
  "steps": [{"activity": "raise"}, {"activity": "image", "repeat": "frames"}]}'
```

Save a sequence, which is valid, and look at its timeline:

```sh
ID=$(api POST /sequences '{"title": "Sol 12",
  "battery": {"capacity": 200, "initial": 150, "minimum": 50},
  "memory": {"capacity": 1000}, "states": {"mast": "down"},
  "steps": [{"activity": "panorama", "at": 100, "arguments": {"frames": 4}}]}' |
  sed 's/.*"id":"\([^"]*\)".*/\1/')
api GET "/sequences/$ID/timeline"
```

The next sol can start where that one ends, with 70 units in the battery and the mast up. It's valid
too:

```sh
api POST /sequences '{"title": "Sol 13", "follows": "'$ID'", "steps": [{"activity": "image", "at": 0}]}'
```

Now make an image cost more. The reply lists both sols under `broken`. Sol 12 runs its battery too low
at second 153, with a trace from its step 0 to the panorama's fourth image. Sol 13 gets
`earlier_invalid` at second 0, because the sol that it follows no longer works:

```sh
api PUT /activities/image '{"team": "camera", "duration": 10, "energy": 30, "data": 100,
  "requires": {"mast": "up"}}'
```

## Routes

All but /join, /login and /healthz need a bearer token. A list takes `limit`, and `from`, which is
the `next` of the page before. A page of sequences is cut short if they're slow to check, so go on
until there's no `next`. A write may have an `Idempotency-Key` header.

| Route | What it does |
|-|-|
| `POST /join`, `/login`, `/logout` | The first two take `name` and `password`, and return a `token` |
| `GET`, `POST /teams` | Lists teams, or founds one |
| `PUT`, `DELETE /teams/:name/members/:member` | A member adds or removes another |
| `GET /states`, `PUT /states/:name` | Lists states, or declares one or adds to its values |
| `GET /activities`, `GET /activities/:name` | Lists activities, or shows one's latest revision |
| `PUT /activities/:name` | Defines or revises one, and returns the report. With `?based_on=N`, it gets 409 unless N is the latest revision |
| `POST /activities/:name/preview` | Returns the same report, and saves nothing |
| `GET /activities/:name/revisions/:number` | An earlier revision. Add `/report` for its report |
| `GET /sequences` | Lists sequences, each with its first violation and what it `follows`. `?mine=true` lists your own |
| `POST /sequences`, `PUT /sequences/:id` | Saves a sequence, valid or not, and returns its violations. `PUT` adds a `report` on those that follow it |
| `DELETE /sequences/:id` | Deletes it, or gets 409 `followed` if another follows it. With `?carry_over=true`, its followers get its ending as their own start |
| `GET /sequences/:id` | The sequence and its first 100 violations. `?skip_violations=100` gives the next |
| `GET /sequences/:id/timeline` | Its activities at every level, its states, and its levels at each start and end. `?interval=60` adds the levels at each minute |

A report has `sequences_checked`, and those that are `broken`, `still_invalid` and `repaired`. A
revision's also has the `misfits`, which are activities whose steps no longer suit the revised one's
parameters.

## Sols that follow others

In place of `battery`, `memory` and `states`, a sequence may give the id of any planner's sequence in
`follows`, as Sol 13 did above.

It inherits that one's capacities and minimum, and starts with the levels and states at the `end` of
its timeline, as they are now. Each sequence counts its seconds from 0, and has its own size limits.
Several may follow the same one. A report covers followers at any distance.

After an invalid sequence, each follower has just one violation, `earlier_invalid` at second 0. Its
`cause` has the `id` of the earliest invalid sequence and the `second` of that one's first violation,
whose `trace` it shares. The follower's timeline gets 409 `earlier_invalid`.

A save gets 400 with the field `follows` if no sequence has that id, if it gives a start of its own
too, if it would follow itself, or if any chain would have more than 30 sequences.

Once a sol is flown, `DELETE /sequences/:id?carry_over=true` clears it off its chain. Each sequence
that directly follows it loses its `follows`, gets what it inherited as its own `battery`, `memory`
and `states`, and goes up a version. No other sequence changes, and nor do any violations or
timelines. The deleted one needn't be the first of its chain.

An invalid sequence has no ending to carry over, so if it's followed, the request gets 409
`earlier_invalid`. If a direct follower is another planner's, it gets 409 `followed`, since only they
may change that one. Either way, nothing changes.

## Definitions

| Field | Meaning |
|-|-|
| `team`, `description` | The team that owns it, and any text |
| `parameters` | Each is an `integer`, with an optional `min` and `max`, or a `choice`, with `choices`. Either may have a `default` |
| `duration` | Seconds, at least 1. An activity with steps may leave it out, and then ends with the last of them |
| `energy`, `data` | Whole units for the whole activity, on top of its steps'. Negative ones charge the battery or free memory. These two may use `duration` |
| `requires` | The value that each state must have from the activity's start up to, but not including, its end |
| `leaves` | The value that each state takes at its end |
| `steps` | Each has an `activity`, and optional `arguments`, `repeat` and `at`. `at` is seconds into this activity, and without it a step follows the one before |

Costs, durations, states' values, `arguments`, `repeat` and `at` are all formulas. They have
`+ - * / %`, `== != < <= > >=` (which give 1 or 0), `abs(a)`, `min(a, b)`, `max(a, b)`,
`ceil_div(a, b)` and `if(c, a, b)`. `/` rounds down. A name that isn't a parameter is a value of a
choice or a state, such as `red`. NOTES.md has the finer rules and the limits.

A step's argument is *fixed* if its formula names no parameter, as in `"-100"` or `"50+50"`. Saves,
previews and `misfits` judge it by its value. One that names a parameter, or has no value, such as
`"1/0"`, has its range checked only in the sequences that use it.

## What's proved and what's tested

The proofs cover working out an answer, and the rules for what may be saved. Whatever they don't cover
is only tested. The first part below says where each proof stops, and the second has the rest. The
proofs say nothing of a request that doesn't finish, and assume that the libraries for storage and
signing in work as they say.

### What's proved

Of definitions:

- A fixed argument that has a value suits a parameter just when the parameter accepts that value.
  Telling which arguments are fixed, and that saves and `misfits` look at each one, are only tested.

Of expansion, against the plain rules in src/unfolding.stet:

- A formula comes to its exact value, and fails only if it divides by zero or overflows.
- A step that can't be expanded has a violation at its start. Unless there's a `too_large`, the
  activities are exactly those that the other steps come to, with their arguments, times, costs and
  states. So no step is dropped from a valid sequence.
- A step only fails if, of the steps that have started by then, one can't be expanded or together
  they're over the sequence's limits. That holds in whatever order they're listed.
- Every violation's trace begins with one of the planner's steps, and each later level names a step
  of the activity above it. For `earlier_invalid`, that's a step of the sequence in its `cause`.

Of those activities:

- If there are no violations, then every state that an activity requires holds at every second of
  that activity, the battery is never below its minimum, and the memory is never over its capacity.
  In an invalid sequence, the two levels are in bounds up to the first violation.
- Each activity's energy and data are spread over its seconds in whole units, which add up exactly and
  stay within one unit of an even pace. Activities that overlap add together. The bounds above are
  proved of these rounded levels, which can be better than at an exactly even pace (NOTES.md).
- An activity that lacks a state, leaves one in conflict, or takes from a level that's out of bounds
  has a violation at the first second that it does. Each such violation is true of the activity and
  the second that it names, and the earliest violation comes first.

Of chains:

- A valid sequence hands on its capacities and minimum, and exactly the levels and states at its end.
  Its follower has just the violations that it would have with those as its own start.
- An invalid one hands on one `earlier_invalid`, with its id and its first violation's second and
  trace. That's its follower's only violation, and is handed on unchanged.

Of carrying over:

- Each direct follower gets exactly what it inherits at that moment as its own start, loses its
  `follows` and goes up one version. That changes nothing else in it, and no other sequence.
- With the same definitions, that follower then has the same start and the same violations,
  and hands on the same to those after it. That the replies for the whole chain are the same as
  before is only tested.
- Writing the ending in is refused just when the sequence is followed and invalid, or a direct
  follower is another planner's. The store may still refuse a change that's too large (NOTES.md).

Of verdicts and reports:

- `valid` is true just when the sequence has no violations, with the stored definitions and what it
  inherits. That covers a sequence's own reply, the list, the timeline and the reply to a save. The list
  works out what each inherits by itself, and it's only tested that it agrees with the other three.
- A revision's report covers every sequence that uses the activity, at any level, and all that follow
  those. A change's report covers all that follow the changed sequence.
- A report checks each of those twice, for before and after. `previous_second` and `second` are when it
  first goes wrong in each check, and they alone decide whether it's `broken`, `still_invalid` or
  `repaired`. That the check for after uses the new definition or the changed sequence, and the check
  for before uses the old one, is only tested.
- A write checks its sequences early, and only relies on those results if they're still true when it's
  saved. That assumes that the store never gives out a sequence's id twice.

Of every route:

- Only a team's members can change the team, its states and its activities, and only its planner can
  change a sequence.
- Each change to an activity is kept as its next revision, with its author and a report. Nothing else
  adds a revision or a report, and neither ever changes.
- A changed sequence gets a later version, and a state never loses a value.
- No sequence ever follows a missing one or itself, and no chain is longer than 30.

### What's only tested

The tests check each of these, but no proof does.

Requests and replies:

- Requests are read correctly, and replies are written as the right JSON. Of a timeline's reply, only
  `valid` is proved.
- Each route gives the proved functions the right sequence, definition and data, and sends and saves
  what they return, even when others are saving at the same time.
- A fair request is accepted, such as one to add or remove a team's member, whatever their name.
- Signing up, logging in and logging out work, and a repeated `Idempotency-Key` saves nothing twice.
- A list's pages have each row once.
- Whatever a save accepts is small enough to be sent back as it's read.

Definitions and violations:

- A definition is read and its formulas are parsed correctly, and a bad one is refused.
- A step that can't be expanded gets the right kind of violation, at the right level of its trace.
- A sequence that's over its limits gets `too_large`, and keeps the right activities.
- An activity has only one violation for each state or level.
- The violations after the first come in the right order, and each has the right message.
- A sequence's violations don't depend on definitions that it doesn't use, or on the order of the
  states that it inherits.

Reports and carry-overs:

- A report counts each sequence once. It leaves out those that the revision or the change doesn't
  reach, and they really aren't affected.
- A revision's report has the right `misfits`.
- A carry-over only happens when it's asked for, and deletes just the sequence that it names.

Faults:

- Saved data survives a crash, a power loss or a full disk.
- A carry-over happens whole or not at all.
- A report that runs short of memory gets 503, saves nothing and leaves room for others' saves.

Time and memory:

- Costly sequences shorten a page of the list.
- Other writes aren't held up by revisions or changes that arrive together, or while a carry-over
  plays its chain.
- Chains at most triple the time that a revision takes, and ten that grew side by side at most triple
  the list's.
- Saved reports don't fill the memory.

The tests also compare expansion, violations, chains, carry-overs and whole reports with a separate
model, on thousands of random missions, and on a smaller number through the server's routes.

Numbers' ranges, the quotas, and that a team keeps a member aren't proved either, but are checked at
run time.

## Working on it

NOTES.md has the rules that a change has to keep. The code is in src/:

| To change | Start at |
|-|-|
| The routes | main.stet, which names each feature's module |
| What's stored, and its rules | state.stet |
| How a sequence is played | expansion.stet, and then timeline.stet |
| How chains and reports are worked out | replay.stet and impact.stet |
| What waits for what | turn.stet, and room.stet for memory |

src/unfolding.stet and src/model.tests repeat the rules in order to check the code, so keep them
independent of it. Lemmas are in src/proofs/, and the tests that go through the routes are in
src/scenes/ and src/main.tests. The scripts in test/ run the built server.

This checks the proofs, and runs the tests and those scripts:

    stet prove --thorough
    stet test --thorough --scripts

The scripts in slow/ take minutes, so they're run by hand, each in an empty folder:

    stet build
    TOP=$PWD
    (cd "$(mktemp -d)" &&
      PROGRAM=$TOP/tmp/main PORT=8099 URL=http://127.0.0.1:8099 stet run $TOP/slow/lists.stet)
