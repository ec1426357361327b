const reactor = Unit {
  tag: "R1",
  capabilities: ["heating", "agitation"],
  min_volume_ml: 100,
  max_volume_ml: 200,
  connections: [],
}

const react = Step { name: "React", capabilities: ["agitation", "heating"], volume_ml: 100 }

test "a scaled volume is exact, and then rounded up" {
  expect scaled_volume_ml(100, 1.1) == 110
  expect scaled_volume_ml(100, 1.000001) == 101
  expect scaled_volume_ml(3, 0.5) == 2
  expect scaled_volume_ml(1, 0.000001) == 1
  expect scaled_volume_ml(1_000_000_000, 1_000_000) == 1_000_000_000_000_000
}

test "a working range includes both of its ends, and applies after rounding" {
  expect can_run(reactor, react, 1) and can_run(reactor, react, 2)
  expect not can_run(reactor, react, 2.000001)
  expect can_run(reactor, react, 0.990001) and not can_run(reactor, react, 0.99)
}

test "a unit needs all of a step's capabilities, and may have more" {
  expect can_run(reactor, Step { ..react, capabilities: [] }, 1)
  expect can_run(reactor, Step { ..react, capabilities: ["heating"] }, 1)
  expect not can_run(reactor, Step { ..react, capabilities: ["heating", "filtration"] }, 1)
}
