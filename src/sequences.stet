// The routes for planners' sequences.
import error
import json
import server/http { Request, Response, SignedIn }
import server/verbs { Verbs }
import ./access
import ./carry_over
import ./chains
import ./limits
import ./listing
import ./refusals
import ./replay { Replay }
import ./saving
import ./sequence_view { SequenceView }
import ./state { database, Sequences, State }
import ./timeline_view { Interval }
import ./turn

pub fn add_routes(edit router: http.Router<Text>) {
  router.with(limits.playing, group => group.write("DELETE /sequences/:id", delete))

  router.with(http.Options { ..limits.playing, max_body: limits.max_sequence }, group => {
    group.read("GET /sequences", listing.list)
    group.read("GET /sequences/:id", show)
    group.read("GET /sequences/:id/timeline", show_timeline)
    group.write("POST /sequences", saving.create)
    group.write("PUT /sequences/:id", saving.update)
  })
}

data Skip is http.Query { skip_violations: Size = 0 }

fn show(_: SignedIn<Text>, request: Request, id: Str, skip: Skip) -> SequenceView {
  database.read(request, state => {
    sequence_view.in_full(state, id, error.found(state.sequences.get(id)), skip.skip_violations)
  })
}

data Sampling is http.Query { interval: Interval? = none }

fn show_timeline(_: SignedIn<Text>, request: Request, id: Str, sampling: Sampling) -> Response {
  body = database.read(request, state => {
    planned = error.found(state.sequences.get(id)).sequence
    json.encode(timeline_view.of_sequence(state, planned, sampling.interval))  // It may be large.
  })

  http.json(200, body)
}

fn check_unfollowed(state: State, id: Str) {
  claim every after: Sequences {
    if succeeds
        and chains.is_removal(after, state.sequences, id)
        and chains.are_sound(state.sequences) {
      chains.are_sound(after)
    }
  } by {
    chains.removing_is_sound(state, after, id)
  }

  if chains.followers(state, id).first() is some(follower) {
    reason = "The sequence {follower} follows it."
    fail refusals.with_reason(error.conflict(code: "followed"), reason)
  }
}

data Removal is http.Query { carry_over: Bool = false }

// A carry-over takes the steps in turn.stet. It plays just one chain, which stands still once it
// has the turn, so it only has to catch up once.
fn delete(caller: SignedIn<Text>, request: Request, id: Str, removal: Removal) -> Response {
  if removal.carry_over and play_ending(caller, request, id, Replay()) is some(early) {
    return turn.hold(() => {
      remove(caller, request, id, removal, play_ending(caller, request, id, early) else early)
    })
  }

  remove(caller, request, id, removal, Replay())
}

// Returns the replay of the chain up to this sequence's end, or none if there's nothing for the
// caller to carry over.
fn play_ending(caller: SignedIn<Text>, request: Request, id: Str, last: Replay) -> Replay? {
  database.read(request, state => {
    _ = access.own_sequence(state, caller.id, id) catch _ { return none }  // The change refuses it.
    if chains.followers(state, id).is_empty() { return none }
    some(last.updated(state, :nothing, [id], are_followed: true))
  })
}

fn remove(
  caller: SignedIn<Text>,
  request: Request,
  id: Str,
  removal: Removal,
  early: Replay,
) -> Response {
  database.write(request, caller, (state, tx) => {
    _ = access.own_sequence(state, tx.user_id, id)
    if removal.carry_over { carry_over.to_followers(edit state, tx.user_id, id, early) }
    check_unfollowed(state, id)
    state.sequences.remove(id)
    http.empty(204)
  })
}
