// Helpers that several modules' tests share.
import json
import ./activity { Activity }
import ./definition { Definition }

// `fields` is the inside of a definition's JSON, without its team.
pub fn activity_with(fields: Str) -> Activity {
  written = json.decode_strict<Definition>("\{\"team\":\"camera\",{fields}}") catch e {
    panic("{e}")
  }

  activity.compile(written, 1)
}
