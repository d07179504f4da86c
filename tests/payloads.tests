// Steps, results and signals that JSON doesn't give back as they were.

import durable
import json { RawJson }
import ./helpers { hour, key }

fn forward(edit flow: durable.Flow<Text, Text, RawJson>, _step: Text) -> Text {
  flow.step("file {flow.receive(_ => true).text()}")
}

test "a run that has read a webhook's body still resumes, although storage drops its spaces" {
  body = json.decode<RawJson>("[1, 2]")
  turn = durable.advance([], [:start("run", ""), :signal("hook", body)], hour(0), forward)
  stored = json.decode<List<durable.Event<Text, Text, RawJson>>>(json.encode(turn.events))
  expect durable.resume(stored, hour(0), forward).commands == turn.commands
  expect turn.commands == [:run_step(key(0), "file [1,2]")]
}
