import ./notation { layers_of }

test "a beat sounds the note that each layer has on it" {
  layers = layers_of(["d.m.....", "..m....l"])
  expect voices_on(layers, 0) == [Voice { singer: 0, pitch: 0 }]
  expect voices_on(layers, 1).is_empty()
  expect voices_on(layers, 2) == [Voice { singer: 0, pitch: 2 }, Voice { singer: 1, pitch: 2 }]
  expect voices_on(without(layers, 0), 2) == [Voice { singer: 1, pitch: 2 }]
}
