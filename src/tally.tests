test "the unsaved counts are limited, but a link that's among them goes on counting" {
  var unsaved = Unsaved()
  unsaved.add(Miss { link: "a".repeat(1_025), clearance: :public, requests: 1 })
  for i in 0..=10_000 {
    unsaved.add(Miss { link: "{i}", clearance: :public, requests: 1 })
  }

  unsaved.add(Miss { link: "0", clearance: :public, requests: 1 })

  batch = unsaved.take_all()
  expect batch.size == 10_000 and batch[0] == Miss { link: "0", clearance: :public, requests: 2 }
  expect unsaved.take_all().is_empty()
}
