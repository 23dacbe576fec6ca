import ./protocol { Config }
import ./samples { config, setting }

// Device 0 is awake, and message 2 is its welcome.
fn world_with_welcome() -> World {
  var world = World.new(random.new(1))
  _ = world.apply(world.add_sensor("porch"), :wake)
  _ = world.apply(0, :deliver(1))
  world
}

test "a sleeping device neither hears nor speaks, until it wakes" {
  var world = world_with_welcome()
  _ = world.apply(0, :sleep)
  expect world.apply(0, each(:deliver(2), :check_in)).outcome == :blocked(:device_asleep)
  _ = world.apply(0, :wake)
  expect world.apply(0, :deliver(2)).outcome == :handled(:at_device(:joined))
}

test "a crashed device does nothing, and has lost its nonce when it restarts" {
  var world = world_with_welcome()
  _ = world.apply(0, :crash)
  expect world.apply(0, each(:deliver(2), :wake, :sleep)).outcome == :blocked(:device_down)
  expect world.apply(0, :restart) == Effect { sent: 3 }
  expect world.apply(0, :deliver(2)).outcome == :handled(:at_device(:not_for_this_life))
}

test "a restart keeps what the device saved, and a reset wipes it" {
  var world = world_with_welcome()
  _ = world.apply(0, :deliver(2))
  _ = world.apply(0, :restart)
  expect world.sensors[0].link.device.saved is not none
  _ = world.apply(0, :reset)
  expect world.sensors[0].link.device.saved is none
}

test "the server can't crash while it's down, and can always be restarted" {
  var world = world_with_welcome()
  expect world.apply_to_server(:restart) is none and world.is_server_up
  expect world.apply_to_server(:crash) is none and not world.is_server_up
  expect world.apply_to_server(:crash) == :server_down and not world.is_server_up
  expect world.apply_to_server(:restart) is none and world.is_server_up
}

test "a crashed server refuses changes and misses messages, but what it sent still arrives" {
  var world = world_with_welcome()
  twin = world.sensors[0].link.twin
  _ = world.apply_to_server(:crash)
  expect world.apply(0, each(:change(setting("rate", "1")), :deliver(1))).outcome
    == :blocked(:server_down)
  expect world.sensors[0].link.twin == twin
  expect world.apply(0, :deliver(2)).outcome == :handled(:at_device(:joined))
}

test "one device's change and reset leave another alone" {
  var world = world_with_welcome()
  porch = world.sensors[0].link
  attic = world.add_sensor("attic")
  _ = world.apply(attic, :change(setting("rate", "1")))
  _ = world.apply(attic, :reset)
  expect world.sensors[0].link.twin == porch.twin and world.sensors[0].link.device == porch.device
}

test "a move takes a device out of its last group, unless the server is down" {
  var world = world_with_welcome()
  (cold, warm) = (world.add_group("cold"), world.add_group("warm"))
  attic = world.add_sensor("attic")
  for id in [attic, 0, 0] { expect world.apply(id, :move(cold)) == Effect {} }
  expect world.groups[cold].members_in_order() == [0, attic]
  _ = world.apply(0, :move(warm))
  _ = world.apply(attic, :move(none))
  _ = world.apply_to_server(:crash)
  expect world.apply(0, :move(each(cold, none))).outcome == :blocked(:server_down)
  expect world.groups[cold].members.is_empty() and world.groups[warm].members_in_order() == [0]
}

test "a group's change reaches its members and nobody else, or is refused whole" {
  var world = world_with_welcome()
  cold = world.add_group("cold")
  (attic, shed) = (world.add_sensor("attic"), world.add_sensor("shed"))
  for id in [0, attic] { _ = world.apply(id, :move(cold)) }
  _ = world.apply(attic, :change(setting("rate", "9")))
  expect world.change_group(cold, setting("rate", "1")) == :accepted(Set.of([0]))

  _ = world.apply_to_server(:crash)
  expect world.change_group(cold, setting("rate", "2")) == :refused
  expect world.groups[cold].settings.get("rate") == "1"
  wanted = [0, attic, shed].map(id => world.sensors[id].link.twin.desired)
  expect wanted == [config(1), Config { ..config(9), version: 1 }, config(0)]
}
