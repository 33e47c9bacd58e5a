# Reviews

Bugs 1 to 4 below have since been mended, and so has the preview that made others' saves fail. The
other points stay as limits, which NOTES.md gives.

## 2027-01-08, of 48113eb

Two bugs, neither of them in carrying over. All of this was seen on the built server.

### Bugs

**1. A member whose name is an e-mail address can't be added to a team, or removed from one.**

- Input: `ann` and `dana@example.org` sign up, and both get 200 and a token.
  1. Ann founds the team `t`, and sends `PUT /teams/t/members/dana@example.org`.
  2. Dana founds `camera` and adds Ann, who defines its activity `image`. Ann then sends
     `DELETE /teams/camera/members/dana@example.org`.
- Right answer: 200 for both, with Dana in `t` and out of `camera`. README.md says that "a member
  adds or removes another", and the service accepted the name and lists it among `camera`'s members.
- What it did: both got 404 `not_found`. So did the removal with `%40`, and when Dana sent it
  herself. She kept the team's rights: she then revised `image` and removed Ann, each with 200.
  Names such as `Bob`, `Carol Diaz` and `Éva` work.

**2. A step's argument that's out of range is missed if it's a negative number in quotes.** This one
is minor, since a sequence that uses the step still gets `bad_argument`.

- Input: `tilt` has an integer `angle` from -90 to 90.
  1. Define `look` with `"steps": [{"activity": "tilt", "arguments": {"angle": "-100"}}]`.
  2. Define three such activities, which pass `"60"`, `-60` and `"-60"`. Revise `tilt`'s range to -45
     to 45.
- Right answer: `look` gets 400, as it does with `100`, `"100"` and `-100`. NOTES.md says that a
  definition is refused if it "passes arguments that don't suit a step". The revision's `misfits` has
  all three, since README.md says that those are the activities whose steps no longer suit it.
- What it did: `look` was saved with 201, though no sequence can use it. `misfits` left out the
  activity that passes `"-60"`, so the report gave no sign that it had stopped working. `"50+50"` is
  saved too, and `misfits` also left out one that passes on its own parameter of 60 to 90.

### For the owner to decide

NOTES.md names each of these gaps, and each is as it says.

- **Another planner's follower stops a carry-over.** Bob saved an empty sol that follows Ann's, and
  her `carry_over=true` got 409 `followed`. The ticket says 204, with no such exception, but rule 6
  lets only Bob change his sol. If planners take turns by shift, or Bob has left, Ann can't clear it.
- **Rounding can pass a sequence that would fail at an even pace.** The battery is full at 100, with a
  minimum of 90. Ten activities each use 1 over 100 s, beside a charge of 10 in the first second, and
  another uses 10 at second 100. It's valid and ends at 90, where an even pace gives 80.1. The owner
  has accepted whole units, but rule 2 still says that rounding invents no unit.
- **A carry-over can leave a follower that can't be sent back.** One of nearly 2 MB was given 1,000
  long-named states. Read and sent back unchanged, it got 200 before the carry-over and 413 after.
- **A wide carry-over is refused.** With those states, 480 followers got 204. 600 got 413 and nothing
  changed, but the message speaks of `max_change_bytes`, and not of what the planner can do.
- **Each page of the list plays a costly chain again.** For 30 sols at the size limits, reading the
  last took 9 s, but listing them took 30 pages and 138 s. Ordinary sols are nowhere near this.
- **Costly sequences keep a revision from being saved.** One that made 30 sols the costliest got 503
  after two minutes, and saved nothing. The owner has accepted this limit.

### What else was tried, and held

- 6,000 random saves, changes, revisions and deletes against a model written for this review,
  comparing first violations, causes, each second's levels, versions and what each report says has
  changed. They had 400 carry-overs and 64 kills, after which each timeline was the same byte for byte.
- Carrying over 29 sols of a chain at once, twice each, among revisions, saves, changes and readers.
  Kills during a carry-over to 150 followers left it whole or not done.
- Another planner's delete, repeated and reused idempotency keys, odd values of `carry_over`, and a
  31st sol before and after a carry-over.
- Odd formulas, repeated and misspelled JSON fields, odd ids and queries, and deleting between pages.
- Reports on 40,000 sequences (84 MB), also after a restart, and a sequence with 320,000 violations
  and a timeline of 97 MB.
- Data saved by c712b40, from before chains. It gave the same replies, and could be carried over.

### What README.md calls proved

- A report's claims share with the code the two helpers that put a revision or a changed sequence in
  place of the stored one (`Proposal.activity_in` and `Proposal.sequence_for`). In a scratch copy where
  both ignored it, so that no report would list anything as broken, every claim was still proved.
  README.md now says that this is only tested.
- It now also says that the proved bounds are on rounded levels, that the claims on carrying over stop
  short of the deletion, and that those on teams don't promise that a member can be removed.

## 2027-01-08, a second review, of 6129872

Two more bugs, one of speed and one minor. I saw no wrong verdict or report, and no lost data. All of
this was seen on the built server, with 4 cores. The code is as it was, so the two bugs above stay open.

### Bugs

**3. Listing ordinary sols takes minutes if several chains grew side by side.**

- Input: `heater` lasts 88,775 s, with energy 5,000 and data 10. `img` lasts 10 s, with energy 20 and
  data 100. Each sol has 8 heaters at second 0 and 100 images, 100 s apart, and is valid. Save 3,000 of
  them in chains of 30, ten chains at a time, as ten planners would who each add a sol a day: the ten
  first sols, then the ten second ones, and so on. Read `GET /sequences?limit=200` until there's no `next`.
- Right answer: the list in 10 to 25 s. The same sols took 11 s and 44 pages with no `follows`, and 25 s
  and 100 pages when saved a whole chain at a time. On the very same data, a preview that checks all
  3,000 twice took 23 s. NOTES.md says that listing a sequence plays those before it, but no owner would
  want the order of saving to cost minutes.
- What it did: it took 172 s and 594 pages, with as few as 4 sols to a page. The review above saw this
  only with sols at the size limits, and took ordinary ones to be safe. These take 4 ms each.

**4. A sequence that's just under the size limit can't be read and sent back.** This one is minor, and
needs no carry-over.

- Input: `big` has 14 integer parameters, `parameter_number_00` to `_13`, and `nop` has none. Save a
  sequence with a step at each second from 0 to 9,999. The first 4,750 are `big` with every argument 1,
  and the rest are `nop` with no `arguments`. That's 1,951,501 bytes without spaces, and gets 201. Read it,
  and `PUT` its `sequence` back unchanged.
- Right answer: 200. The ticket in 52f18b2 says that "reading a sequence shows it as written, fit to be
  saved again", and NOTES.md makes an exception only after a carry-over.
- What it did: it was read as 2,030,287 bytes, and sending that back got 413. So did a definition of 175
  steps, which was saved as 64,597 bytes and read as 66,601.

### For the owner to decide

- **A preview that runs short of memory makes other members' saves fail.** NOTES.md says only that the
  report fails. With `STET_MEMORY=1G`, 1,000 states and 4,500 one-step sols in chains of 30, a preview got
  503, and 12 of the 59 empty sols that Bob saved meanwhile got 507. The revision itself got 500 `unsure`.
  With 1,500 such sols, the server used 57 MB, yet four previews at once were enough to get Bob a 507.
- **Revisions that arrive together can time out on ordinary sols.** With bug 3's sols, where a report takes
  23 s, three of seven revisions got 503 after two minutes, and weren't saved. Defining a new activity
  that nothing uses waited 55 s behind them. NOTES.md names the turns, but a 503 only for the costliest.
- **A revision whose report is over 64 MiB can't be saved,** and NOTES.md doesn't have that limit. It got
  413, "a row can't be larger than 67108864 bytes". That took 50,000 invalid sequences with the longest
  titles and 16 levels of the longest names. With 40,000 it was saved.
- **One member can fill the memory,** as NOTES.md says and the owner has accepted. With 512M, 231
  sequences of 10,000 steps did it, and Bob's save got 507. Restarting, logging in and deleting them worked.

### What else was tried, and held

- Each file of the stopped server's data cut in half, removed, or given a wrong bit. The server either
  refused to start and said why, or gave the same answers for the reports that I read, and still had the
  last revision and sequence. A second server on the same folder was refused, a linked folder worked, and
  writes got 503 once the folder was replaced while in use.
- A revision whose author was removed from the team (403) or logged out (401) while it ran, or whose
  server was stopped. None was saved. One whose client hung up and repeated its key was saved once.
- 1,500 random sequences of nested activities against a model written for this review, comparing every
  violation with its trace, and the timeline's activities, states, sampled levels, `lowest_battery` and
  `fullest_memory`.
- Both sides of the limits on levels, activities, the last second, seconds in all and amounts, and of the
  quotas on teams, states and sequences, the last with eight writers at once.
- All four lists at several page sizes, with names such as `null`, `true` and `preview`, and 200 readers
  at once. Members' names with `\`, `%`, `?` or `#`, and titles with control characters.
