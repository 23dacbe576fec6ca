import ./samples { config, report }

test "a blank device says hello until it's welcomed, and then reports" {
  var device = Device.boot(none, 7)
  expect device.check_in() == :hello(7)
  expect device.receive(:welcome(7, 3)) == (:joined, :report(report(3, 0)))
  expect device.check_in() == :report(report(3, 0))
}

test "a blank device takes no update, and no welcome that answers another boot" {
  var device = Device.boot(none, 7)
  expect device.receive(each(:update(1, config(5)), :welcome(8, 1))) == (:not_for_this_life, none)
  expect device == Device.boot(none, 7)
}

test "a newer version is applied and reported, even if versions were skipped" {
  var device = Device.boot(report(3, 2), 7)
  expect device.receive(:update(3, config(5))) == (:applied, :report(report(3, 5)))
  expect device.config() == config(5)
}

test "an older version, a repeat or a second welcome changes nothing" {
  var device = Device.boot(report(3, 2), 7)
  message: ToDevice = each(:update(3, config(1)), :update(3, config(2)), :welcome(7, 4))
  expect device.receive(message) == (:nothing_new, none)
  expect device.saved == report(3, 2)
}

test "an update for another life is ignored, whatever its version" {
  var device = Device.boot(report(3, 2), 7)
  expect device.receive(:update(each(2, 4), config(9))) == (:not_for_this_life, none)
  expect device.saved == report(3, 2)
}
