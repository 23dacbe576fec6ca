import random
import ./samples { setting }

fn narrate(edit place: World, action: Action) -> Text {
  effect = place.apply(0, action)
  event(place, 0, action, effect)
}

test "events and the status table say what happened" {
  var place = World.new(random.new(1))
  _ = place.add_sensor("porch")
  _ = place.add_sensor("attic")
  expect narrate(edit place, :change(setting("rate", "5")))
    == "porch: operator sets rate=5: wants v1 [rate=5]"
  expect narrate(edit place, :change(setting("mode", "eco")))
    == "porch: operator sets mode=eco: wants v2 [mode=eco rate=5]"
  expect narrate(edit place, :check_in) == "porch: checks in: fails, the device is asleep"
  expect narrate(edit place, :wake).starts_with("porch: wakes; sends #1 hello(")
  for serial in 1..=3 { _ = place.apply(0, :deliver(serial)) }
  expect narrate(edit place, :deliver(4))
    == "porch: delivery of #4 update(epoch 1, v2): device applies it; sends #5 report(epoch 1, v2)"
  expect status(place).lines() == [
    "device  power   in sync  desired  reported     running",
    "porch   awake   no       v2       epoch 1, v0  v2 [mode=eco rate=5]",
    "attic   asleep  no       v0       nothing      v0 []",
  ]
}

expect clock(0s) == "00:00:00.000"
expect clock(100h + 2m + 3s + 45ms) == "100:02:03.045"
