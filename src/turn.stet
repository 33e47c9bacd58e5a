// Saves the writes that have to play sequences first: a revision, a change to a sequence that
// others follow, and a carry-over. What they play has to be true of the moment that they're saved,
// but every other writer waits while the store makes a change. So each of them:
//
// 1. plays its sequences early, beside all other requests;
// 2. waits for the turn. Only these three can outdate all of that work, and now none of them can;
// 3. catches up with what was saved meanwhile, while other writes go on;
// 4. makes its change, which only plays what has come in since.
//
// No other request waits for the turn. A preview, or a write with a report, may first wait for a
// share of memory in `room.within`. A write keeps its share while it waits for the turn, and never
// waits for one once it has the turn, so the two can't block each other for good.
import error
import semaphore
import tasks
import server/http { Request, Response }
import ./impact { Forecast }
import ./replay { Proposal }
import ./room
import ./state { database, State }

pub locked port Turn = semaphore.Semaphore

// Runs `work` once it has the turn, or fails with 503 if the request's time runs out first.
pub fn hold(work: fn() -> Response fails error.Error) -> Response {
  semaphore.with_permit(Turn, work) catch tasks.CancelReason(_) {
    fail error.unavailable("a write didn't get its turn in time")
  }
}

// Takes all four steps for a write that has a report. `propose` gives what it would save, or fails
// if it would be refused. `redo_other_work` brings any early work of the caller's up to date, and
// `save` is given its result and makes the change.
pub fn save_with_forecast<T>(
  request: Request,
  propose: pure fn(State) -> Proposal fails error.Error,
  redo_other_work: concurrent fn() -> T fails error.Error,
  save: concurrent fn(Forecast, T) -> Response fails error.Error,
) -> Response {
  room.within(
    () => catch_up(request, propose, Forecast()),
    early => hold(() => {
      // This may have to play everything again, so a last pass gets what's saved in the meantime.
      current = catch_up(request, propose, early)
      other_work = redo_other_work()
      save(catch_up(request, propose, current), other_work)
    }),
  )
}

fn catch_up(
  request: Request,
  propose: pure fn(State) -> Proposal fails error.Error,
  forecast: Forecast,
) -> Forecast {
  database.read(request, state => {
    // Refusing is left to the change, which knows if this repeats a request that succeeded.
    proposal = propose(state) catch _ { return Forecast() }
    forecast.updated(state, proposal)
  })
}
