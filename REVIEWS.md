# Reviews

## 2027-01-08, of 48113eb

Two bugs, neither of them in carrying over. All of this was seen on the built server.

### Bugs

**1. A member whose name is an e-mail address can't be added to a team, or removed from one.**

- Input: `ann` and `dana@example.org` sign up, and both get 200 and a token.
  1. Ann founds the team `t`, and sends `PUT /teams/t/members/dana@example.org`.
  2. Dana founds `camera` and adds Ann, who defines its activity `image`. Ann then sends
     `DELETE /teams/camera/members/dana@example.org`.
- Right answer: 200 for both, with Dana in `t` and out of `camera`. README.md says that "a member
  adds or removes another", and the service accepted the name and lists it among `camera`'s members.
- What it did: both got 404 `not_found`. So did the removal with `%40`, and when Dana sent it
  herself. She kept the team's rights: she then revised `image` and removed Ann, each with 200.
  Names such as `Bob`, `Carol Diaz` and `Éva` work.

**2. A step's argument that's out of range is missed if it's a negative number in quotes.** This one
is minor, since a sequence that uses the step still gets `bad_argument`.

- Input: `tilt` has an integer `angle` from -90 to 90.
  1. Define `look` with `"steps": [{"activity": "tilt", "arguments": {"angle": "-100"}}]`.
  2. Define three such activities, which pass `"60"`, `-60` and `"-60"`. Revise `tilt`'s range to -45
     to 45.
- Right answer: `look` gets 400, as it does with `100`, `"100"` and `-100`. NOTES.md says that a
  definition is refused if it "passes arguments that don't suit a step". The revision's `misfits` has
  all three, since README.md says that those are the activities whose steps no longer suit it.
- What it did: `look` was saved with 201, though no sequence can use it. `misfits` left out the
  activity that passes `"-60"`, so the report gave no sign that it had stopped working. `"50+50"` is
  saved too, and `misfits` also left out one that passes on its own parameter of 60 to 90.

### For the owner to decide

NOTES.md names each of these gaps, and each is as it says.

- **Another planner's follower stops a carry-over.** Bob saved an empty sol that follows Ann's, and
  her `carry_over=true` got 409 `followed`. The ticket says 204, with no such exception, but rule 6
  lets only Bob change his sol. If planners take turns by shift, or Bob has left, Ann can't clear it.
- **Rounding can pass a sequence that would fail at an even pace.** The battery is full at 100, with a
  minimum of 90. Ten activities each use 1 over 100 s, beside a charge of 10 in the first second, and
  another uses 10 at second 100. It's valid and ends at 90, where an even pace gives 80.1. The owner
  has accepted whole units, but rule 2 still says that rounding invents no unit.
- **A carry-over can leave a follower that can't be sent back.** One of nearly 2 MB was given 1,000
  long-named states. Read and sent back unchanged, it got 200 before the carry-over and 413 after.
- **A wide carry-over is refused.** With those states, 480 followers got 204. 600 got 413 and nothing
  changed, but the message speaks of `max_change_bytes`, and not of what the planner can do.
- **Each page of the list plays a costly chain again.** For 30 sols at the size limits, reading the
  last took 9 s, but listing them took 30 pages and 138 s. Ordinary sols are nowhere near this.
- **Costly sequences keep a revision from being saved.** One that made 30 sols the costliest got 503
  after two minutes, and saved nothing. The owner has accepted this limit.

### What else was tried, and held

- 6,000 random saves, changes, revisions and deletes against a model written for this review,
  comparing first violations, causes, each second's levels, versions and what each report says has
  changed. They had 400 carry-overs and 64 kills, after which each timeline was the same byte for byte.
- Carrying over 29 sols of a chain at once, twice each, among revisions, saves, changes and readers.
  Kills during a carry-over to 150 followers left it whole or not done.
- Another planner's delete, repeated and reused idempotency keys, odd values of `carry_over`, and a
  31st sol before and after a carry-over.
- Odd formulas, repeated and misspelled JSON fields, odd ids and queries, and deleting between pages.
- Reports on 40,000 sequences (84 MB), also after a restart, and a sequence with 320,000 violations
  and a timeline of 97 MB.
- Data saved by c712b40, from before chains. It gave the same replies, and could be carried over.

### What README.md calls proved

- A report's claims share with the code the two helpers that put a revision or a changed sequence in
  place of the stored one (`Proposal.activity_in` and `Proposal.sequence_for`). In a scratch copy where
  both ignored it, so that no report would list anything as broken, every claim was still proved.
  README.md now says that this is only tested.
- It now also says that the proved bounds are on rounded levels, that the claims on carrying over stop
  short of the deletion, and that those on teams don't promise that a member can be removed.
