# Notes

## Rules that must always hold
1. A sequence is never called valid if any of its steps can't be expanded in full, if a state that an
   activity needs fails to hold at any second of that activity, or if it takes the battery below its
   minimum or overfills the memory.
2. Rounding never changes an activity's total energy or data, and activities that overlap add
   together. An activity's use is spread evenly, in whole units at every second, with use rounded
   early, and charge or downlink late. If the battery fills or the memory empties while activities
   run, what they were rounded by is dropped with the surplus. The level can then be better than at
   an exactly even pace, by less than one unit for each of them. So units should be small, or planners
   should leave that margin.
3. Every violation names the planner's own step, and each level between it and the activity at
   fault.
4. A sequence that follows another is valid just when that one is valid and it would itself be valid
   with that one's present ending written in as its start.
5. No sequence ever follows a missing one or itself, and no chain is longer than 30, whatever
   requests arrive together.
6. The list gives each sequence the same verdict and first violation as reading it does, whatever the
   order of saving.
7. A revision, or a change to a sequence, reports every other sequence that it stops from working,
   and no other, however far down the chain, with the first second that goes wrong, even while others
   are saving.
8. A report is never given in part. A request that can't finish its report is refused, as "Limits on
   reports" says, and saves nothing. Running short of memory for one doesn't make others' saves fail.
9. A fixed argument is refused, or reported as a misfit, by its value alone, however it's written.
10. Carrying over changes no remaining sequence's violations or timeline, even while others are
    saving. It happens whole or not at all, even if the service crashes.
11. Only a team's present members can change the team, its states, its definitions or their history,
    and only its planner can change a sequence.
12. Any member can be added to a team, and removed unless they're its last, whatever their name.
13. Whatever the service has said is saved survives a crash. A revision is saved with its report, and
    neither ever changes.
14. A changed sequence gets a later version, and a deleted one's id is never used again.

## Other rules

### Members and names
- Members are trusted, and there's no administrator. Anyone who can reach the service can sign up,
  and every member can read everything. So it belongs on the mission's own network.
- A member's name may be an e-mail address, which is just a name and is never confirmed. The name of
  anything else is 1 to 64 of a-z, 0-9 and _, and begins with a letter.
- Accounts, teams, states and activities are never removed. A state or an activity stays with its
  team.

### Definitions
- A definition is refused if it names an unknown state, value or activity, passes arguments that
  don't suit a step, or would be built from itself. A stored one whose arguments no longer suit is
  still read and played. A duration or a cost that's out of range, such as a duration of 0, only shows
  as a violation of the sequences that use it.
- A fixed argument for a choice goes by its value too, so `if(1, red, green)` suits one that has no
  `green`. Otherwise every word that the formula could give has to be a choice.
- No parameter may be called `duration`, and no choice may have the name of one of its activity's
  parameters.

### Saving and deleting
- A sequence is refused if it starts with an undeclared state or value, or with a level that's out
  of bounds. One with an unknown activity or bad arguments is saved, as invalid.
- An empty `states` may go with `follows`, and reading such a sequence shows one. A `follows`,
  `battery` or `memory` that's null counts as left out.
- A sequence always uses the latest revision of each activity. A revision, or a change to a sequence,
  is saved even if it breaks others, and gives them no new version.
- Revisions, and changes to or carry-overs from sequences that others follow, are saved in turn if
  they arrive together. Each checks its sequences again if an earlier one changed what they use or
  inherit. Other writes don't wait for that.
- If both of README.md's refusals apply to a carry-over, it gets `earlier_invalid`.
- `carry_over` also takes the usual other spellings, such as `1`, `yes` and `0`. An empty one gets
  400.
- A write that repeats an `Idempotency-Key` within a day gets the first reply, or 409 `already_done`
  if that was over 1 MiB.

### Playing a sequence
- A state changes at the second that the activity ends. To show an arm as moving meanwhile, its owner
  builds the activity from a short step that leaves `moving` and a longer one.
- A state that the sequence doesn't start with is unknown until an activity leaves it, and an unknown
  state meets no requirement.
- Activities that leave one state with different values at the same second each get a
  `state_conflict`, even if one is a step of the other, and the state is then unknown.
- An activity's requirement covers its steps too, so it fails if one of them changes that state
  before the activity ends.
- Charge beyond the battery's capacity is lost, and a downlink can't take memory below zero. A level
  isn't stopped at its other limit, so it shows the size of the shortfall.
- An activity gets one violation for each state or level, at the first second that it goes wrong. For
  a level, that's the first second during which it's out of bounds and the activity takes from it.
- A step that can't be expanded (`unknown_activity`, `bad_argument`, `bad_formula`, `overrun` or
  `too_large`) fails as a whole at the second that the planner gave it, and none of it happens. It
  doesn't give back its share of the sequence's limits, which is what bounds the work of checking a
  sequence. So the steps after it may get a `too_large` that goes away once it's mended, though never
  before its own violation.
- Steps and repetitions in a trace count from 0.

### Limits on size
- A definition has at most 70,815 bytes and a sequence 2,150,036, both as it's sent and as it's read
  back, with its defaults written out. Otherwise it gets 413. A definition that's sent in 64 KiB, or a
  sequence in 2 MB, always fits. So whatever is saved can be sent back as it's read, except that a
  carry-over may take a follower over the limit, and it then has to be trimmed first.
- A definition has at most 200 steps, and 32 each of parameters, required states, states left and
  arguments to a step. A formula has at most 500 bytes and 32 levels of nesting, and a choice or a
  state has at most 100 values.
- A sequence has at most 10,000 steps. It may expand to 10,000 activities in 16 levels, which
  end by second 1,000,000 and last 50,000,000 seconds in all. Steps count toward those totals in the
  order that they start. Amounts go up to 10^12.
- A carry-over saves all of its direct followers in one change, which may write 64 MiB and hold 1 GiB.
  That's about 40 of the largest sequences, or 500 with 1,000 long-named states each. Beyond that it
  gets 413 and changes nothing, until some of them are moved or deleted. Other writes wait a second
  or so while the largest is saved.
- A member founds at most 100 teams and has at most 10,000 sequences. A team has at most 1,000 states
  and 50,000 revisions. These quotas count rows and not bytes, and a revision's report is kept for
  good and can take many megabytes. So a member can fill the disk with reports, or the memory with
  large sequences and definitions, and nobody else can remove them.

### Limits on reports
A preview, a revision or a change to a followed sequence is refused if its report runs out of any of
these.
- **Time (503).** Its request has two minutes, which includes waiting for its turn. So revisions that
  arrive together can run out, even over ordinary sols. A sol takes 1 to 2 ms, but the costliest take
  6 s or more, so about twenty of those are too many until their planner deletes them. Saving them one
  after another during a revision can do the same, and holds up other revisions meanwhile, and other
  writes for about 10 s.
- **Memory (503).** A report holds all the states of each sequence that starts a chain or changes a
  state, at up to 400 bytes a state, and saving it takes about ten times its size. It may use two
  thirds of the memory that the store has left. Reports that need much are made one at a time.
- **Size (413).** A revision's report may have 64 MiB. One of about twice that always runs out of
  memory first.

### Limits on chains and the list
- Saving, reading or listing a sequence also plays those before it in its chain, so a chain's sequences
  share one request's time.
- A page of the list plays each sequence once at most. It ends once its own rows have taken 250 ms
  longer than the sequences before them did, or after 10 s in all, or if memory runs short. With
  `limit=200`, ten chains that grew side by side take under twice as long to list as separate sols.
  Each page plays its chains afresh, so a smaller limit or more chains cost more: three times with
  `limit=50`, and nine with a hundred chains.
