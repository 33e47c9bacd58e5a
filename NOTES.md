# Notes

## Open questions
The spec leaves these open. Each says what the service does today.

- **Who may join?** Anyone who can reach the service can sign up, and every member can read
  everything. So it belongs on the mission's own network.
- **Should a revision that breaks sequences be refused?** It's saved, and the reply reports the
  damage. An owner can ask for the same report first, without saving.
- **Who sets the size of the battery and of the memory?** Each sequence states them, with its
  starting levels and states. Nothing is carried over from one sequence to the next.
- **When does an activity use its energy and make its data?** Evenly over its duration.
- **When does a state change?** At the second that the activity ends. To show an arm as moving
  meanwhile, its owner builds the activity from a short step that leaves `moving` and a longer one.

## Rules that must always hold
1. A sequence is never called valid if a state that an activity needs fails to hold at any second of
   that activity.
2. No unit of energy or data is lost or invented by rounding, and activities that overlap add
   together.
3. A sequence is never called valid if it takes the battery below its minimum or overfills the
   memory.
4. Every violation names the planner's own step, and each level between it and the activity at
   fault.
5. A revision reports every sequence that it stops from working, with the first second that goes
   wrong, and no other.
6. Only my team can change our definitions, and only I can change my sequences.
7. Whatever the service has said is saved survives a crash, and a saved revision never changes.
