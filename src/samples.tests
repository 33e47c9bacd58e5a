// Helpers that several modules' tests share.
import json
import ./activity { Activity }
import ./definition { Definition }
import ./dictionary { Dictionary }
import ./model { Effects }
import ./report { Finding, Report }
import ./sequence { Sequence }
import ./violation { Trace }

// `fields` is the inside of a definition's JSON, without its team.
pub fn definition_with(fields: Str) -> Definition {
  json.decode_strict<Definition>(`{"team":"camera",` + fields + "}") catch e { panic("{e}") }
}

pub fn activity_with(fields: Str) -> Activity { activity.compile(definition_with(fields), 1) }

// Each pair is a name, and the inside of a definition's JSON.
pub fn dictionary_of(definitions: [(Str, Str)]) -> Dictionary {
  var activities = Dictionary()
  for (name, fields) in definitions { activities[name] = activity_with(fields) }
  activities
}

// `steps` is the inside of a JSON list. The battery starts with 50 of 100 and has to keep 10, the
// memory holds 100, and the arm is in.
pub fn sequence_of(steps: Str) -> Sequence {
  start = `{"title":"Sol 1","battery":{"capacity":100,"initial":50,"minimum":10},`
    + `"memory":{"capacity":100},"states":{"arm":"in"},"steps":[`
  json.decode_strict<Sequence>(start + steps + "]}") catch e { panic("{e}") }
}

// Writes a trace as in "1:survey 0:image#2", where #2 is a repetition.
pub fn path(trace: Trace) -> Text {
  trace.value
    .map(link => {
      "{link.step}:{link.activity}" + if link.repetition > 0 { "#{link.repetition}" } else { "" }
    })
    .join(" ")
}

fn seconds_of(findings: [Finding]) -> List<(Text, Int?, Int?)> {
  findings.map(found => (found.id, found.previous_second, found.second))
}

// Puts a report in the model's terms.
pub fn effects_of(reported: Report) -> Effects {
  Effects {
    checked: reported.sequences_checked,
    broken: seconds_of(reported.broken),
    still_invalid: seconds_of(reported.still_invalid),
    repaired: seconds_of(reported.repaired),
    misfits: reported.misfits.map(misfit => misfit.activity),
  }
}
