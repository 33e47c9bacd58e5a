// Keeps work on reports from taking the memory that others' saves need. The store refuses them once
// three quarters of the memory limit is in use, and it counts what requests hold in a `Frozen`,
// such as traces and the states that sequences hand on. A route's own limit doesn't.
import error
import runtime
import semaphore
import system
import tasks

// One request at a time holds this, and may then use the large share.
pub locked port LargeShare = semaphore.Semaphore

// The shares are of the room that's left when the work begins. While one report has the large
// share, another may be saved in a saving share. Between them they leave a sixth for everyone else.
fn large_share() -> Int { left() / 3 * 2 }
fn saving_share() -> Int { left() / 6 }

// Saving a report takes about ten times the memory that its forecast does, so this is about a tenth
// of a saving share. It's small enough for many requests to have one at once.
fn small_share() -> Int { left() / 64 }

// Work may always use this much, so that small requests are answered as usual when the store is
// full.
const least_share = 256 << 10

// Returns how many more bytes may be held before the store refuses saves.
pub fn left() -> Int {
  limit = runtime.read(:memory_limit) else return system.no_limit
  limit / 4 * 3 - (runtime.read(:memory_long_lived) else panic("a server knows its memory"))
}

// Whether half of the room that was `left` earlier has been used since, by any request.
pub fn is_half_used(earlier: Int) -> Bool { earlier - left() > max(earlier / 2, least_share) }

// Runs `prepare` and then `finish`, or fails with 503 if there's no room for them.
//
// If another request has the large share, this one needn't wait so long as `prepare` fits in a
// small one. Otherwise that's run again once the large share is free, so only `finish` may save.
pub fn within<P: Copy + Owned, R: Copy + Owned>(
  prepare: concurrent fn() -> P fails error.Error,
  finish: concurrent fn(P) -> R fails error.Error,
) -> R {
  if with_large_share(0s, () => finish(prepare())) is some(done) { return done }

  if attempt(small_share(), prepare) is some(prepared) {
    return attempt(saving_share(), () => finish(prepared)) else fail no_room()
  }

  with_large_share(forever, () => finish(prepare()))
    else fail error.unavailable("a large report didn't get its share of memory in time")
}

// Returns none if the share isn't free in time.
fn with_large_share<R: Copy + Owned>(
  wait: Duration,
  work: concurrent fn() -> R fails error.Error,
) -> R? {
  semaphore.with_permit(LargeShare, wait, () => {
    attempt(large_share(), work) else fail no_room()
  }) catch tasks.CancelReason(_) {
    return none
  }
}

fn no_room() -> error.Error { error.unavailable("there's no room for a report") }

// Returns none if the work needs more than this many bytes, and has saved nothing.
fn attempt<R: Copy + Owned>(share: Int, work: concurrent fn() -> R fails error.Error) -> R? {
  limits = tasks.Limits { memory: max(share, least_share) }
  tasks.isolated(limits: limits, work) catch tasks.StopReport(stop) {
    if stop.had_side_effect {
      fail error.outcome_unknown("a request was stopped as it saved", :stopped, :app)
    }

    match stop.reason {
      :memory => return none
      :cpu | :canceled | :shutdown => fail error.unavailable("work on a report was stopped")
      :panic => panic("work on a report panicked")
    }
  }
}
