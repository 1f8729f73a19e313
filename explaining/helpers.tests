import ../document { parse_json }
import ../observation { Observation }
import ../schema { Schema }
import ./explanation { explain }

pub fn explained(schema: Schema, source: Str) -> List<Observation> {
  value = parse_json(source)
  expect not schema.accepts(value)
  explain(schema, value)
}

pub fn printed(observations: [Observation]) -> Text {
  observations.map(each => "{each}").join(", ")
}
