// What one request may use, and how large a sequence or a definition may be.
import error
import json { Json }
import server/http

// For routes that play sequences through. The largest takes several seconds, and about half of
// this memory.
pub const playing = http.Options { cpu: 60s, time_limit: 2m, memory: 1 << 30 }

// A sequence or a definition is read back with the fields that it left out, and has to fit in that
// form too, so that it can be sent again. These leave room for every such field, beyond the 2 MB
// and 64 KiB that always fit as written. The fields add 15 or 26 bytes to each step, and 36 or 79
// to the rest.
pub const max_sequence = 2_000_000 + 10_000 * 15 + 36
pub const max_definition = 65_536 + 200 * 26 + 79

// Fails as a request would whose body was too large.
pub fn check_as_read<T: Json>(written: T, limit: Size) {
  if json.encode(written).size > limit {
    fail error.new(
      413,
      "With its defaults written out, it's over {limit} bytes.",
      code: "too_large",
    )
  }
}
