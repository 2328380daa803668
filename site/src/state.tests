import json

test "any pack that's saved can be read back as it was" (saved: Saved) {
  expect json.try_decode<Saved>(json.encode(saved)) == saved
}
