import durable

type Flow = durable.Flow<Text, Text, Text>

pub fn sell(edit flow: Flow, _order: Text) -> Text {
  _ = flow.step("charge")
  _ = flow.step("ship")
  "sold"
}
