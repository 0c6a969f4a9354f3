import ./fixtures { heron }

fn after(field: Field, text: Str) -> Text {
  var changed = heron
  if field.set(edit changed, text) { field.text_in(changed) } else { "refused" }
}

expect [after(:paper, "0.11"), after(:paper, "110 mic"), after(:paper, "0.11 mm")]
  == ["110", "110", "110"]

expect [after(:paper, "4"), after(:paper, "1 µm"), after(:paper, "80gsm")]
  == ["refused", "refused", "refused"]

expect [after(:binding, "H/B"), after(:binding, ""), after(:binding, "spiral")]
  == ["Hardback", "Paperback", "refused"]

expect [after(:thickness, "2.45 cm"), after(:thickness, "0"), after(:thickness, " ")]
  == ["24.5", "refused", ""]

// These are kilograms and centimeters with their units left off.
expect [after(:weight, "1.25"), after(:weight, "0.350"), after(:width, "12.9")]
  == ["refused", "refused", "refused"]

test "every field reads back from its text" (source: Title) {
  var rebuilt = Title {
    id: source.id,
    choice: source.choice,
    thickness_of: source.thickness_of,
    weight_of: source.weight_of,
    is_kept_alone: source.is_kept_alone,
  }

  for field in Field.all { expect field.set(edit rebuilt, field.text_in(source)) }
  expect rebuilt == Title { ..source, name: unicode.trim(source.name) }
}

test "every field takes a blank, as `accepts` takes for granted" (field: Field, before: Title) {
  var changed = before
  expect field.set(edit changed, "")
}
