// The routes for planners' sequences. Listing, saving and deleting each have a module.
import error
import json
import server/http { Request, Response, SignedIn }
import server/verbs { Verbs }
import ./deleting
import ./limits
import ./listing
import ./saving
import ./sequence_view { SequenceView }
import ./state { database }
import ./timeline_view { Interval }

pub fn add_routes(edit router: http.Router<Text>) {
  router.with(limits.playing, group => group.write("DELETE /sequences/:id", deleting.delete))

  router.with(http.Options { ..limits.playing, max_body: limits.max_sequence }, group => {
    group.read("GET /sequences", listing.list)
    group.read("GET /sequences/:id", show)
    group.read("GET /sequences/:id/timeline", show_timeline)
    group.write("POST /sequences", saving.create)
    group.write("PUT /sequences/:id", saving.update)
  })
}

data Skip is http.Query { skip_violations: Size = 0 }

fn show(_: SignedIn<Text>, request: Request, id: Str, skip: Skip) -> SequenceView {
  database.read(request, state => {
    sequence_view.in_full(state, id, error.found(state.sequences.get(id)), skip.skip_violations)
  })
}

data Sampling is http.Query { interval: Interval? = none }

fn show_timeline(_: SignedIn<Text>, request: Request, id: Str, sampling: Sampling) -> Response {
  body = database.read(request, state => {
    planned = error.found(state.sequences.get(id)).sequence
    json.encode(timeline_view.of_sequence(state, planned, sampling.interval))  // It may be large.
  })

  http.json(200, body)
}
