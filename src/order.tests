import json

test "a kind's name is the one that its events are stored under" (event: Event) {
  expect json.parse(json.encode(event)).at("kind").text() == kind_of(event).name
}
