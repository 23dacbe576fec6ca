// Why every run ends in sync. When the network settles, each device checks in. From then on it's in
// sync, or else one of its messages is due soon enough to get it there by 2.5 s after settling. The
// clock can't pass a message that's due, so after that time it has to be in sync.
part of simulation

// Five messages of at most 500 ms each.
spec fn Plan.sync_time(self) -> Duration { @duration + 2.5s }

// What's true between any two events. `current` has left the agenda, but hasn't been handled yet.
spec fn Simulation.is_on_course(self, current: Event?) -> Bool {
  @world.sensors.size == @plan.devices
    and @last_news_at <= @plan.sync_time()
    and @keeps_timetable()
    and (if current is some(event) { @may_come_at(@agenda.now, event) })
    and if @is_settled {
      @agenda.now >= @plan.duration
        and (@met_deadline
          or current is some(:deadline)
          or @agenda.has(@plan.duration + grace, :deadline))
        and every id in 0..@world.sensors.size {
          @is_connected(id)
            and (@is_catching_up(id, none)
              or (current is some(:arrival(to, serial))
                and to == id
                and @is_in_time(id, serial, @agenda.now)))
        }
    } else {
      current is some(:settle) or @agenda.has(@plan.duration, :settle)
    }
}

spec fn Simulation.keeps_timetable(self) -> Bool {
  every at: Duration {
    every event: Event {
      if @agenda.has(at, event) { @may_come_at(at, event) }
    }
  }
}

spec fn Simulation.may_come_at(self, at: Duration, event: Event) -> Bool {
  match event {
    :trouble(_) => at < @plan.duration
    :settle => at == @plan.duration
    :deadline => at == @plan.duration + grace
    :restart_server | :alarm(_, _) | :arrival(_, _) => true
  }
}

// Whether all that this device and the server send each other will arrive promptly, and be heard.
spec fn Simulation.is_connected(self, id: SensorId) -> Bool {
  @is_settled
    and @world.is_server_up
    and @world.sensors.get(id) is some(sensor)
    and sensor.power is :awake
}

// Whether the network has just settled, and this action will make the device check in.
spec fn Simulation.starts_catching_up(self, id: SensorId, action: Action) -> Bool {
  @is_settled
    and @agenda.now == @plan.duration
    and @world.is_server_up
    and action is :restart | :wake | :check_in
    and @world.sensors.get(id) is some(sensor)
    and rules.can_happen(action, sensor, true)
}

spec fn Simulation.has_caught_up(self, id: SensorId) -> Bool {
  @world.sensors.get(id) is some(sensor) and sensor.link.is_in_sync()
}

// Whether the device is in sync, or some message other than `ignored` will get it there in time.
spec fn Simulation.is_catching_up(self, id: SensorId, ignored: Serial?) -> Bool {
  @has_caught_up(id) or any serial: Serial { ignored != serial and @is_awaiting(id, serial) }
}

spec fn Simulation.is_awaiting(self, id: SensorId, serial: Serial) -> Bool {
  any at: Duration {
    @is_in_time(id, serial, at) and @agenda.has(at, :arrival(id, serial))
  }
}

// Whether this message, arriving at this time, leaves 500 ms for each that has to follow it.
spec fn Simulation.is_in_time(self, id: SensorId, serial: Serial, at: Duration) -> Bool {
  sensor = @world.sensors.get(id) else return false
  hops = sensor.link.hops_to_sync(serial)
  hops > 0 and at.micros() + 500_000 * (hops - 1) <= @plan.sync_time().micros()
}

// Whether all that has changed since `was` is this device, and new alarms and arrivals.
spec fn Simulation.only_touched(self, id: SensorId, was: Simulation) -> Bool {
  @plan == was.plan
    and @agenda.now == was.agenda.now
    and @is_settled == was.is_settled
    and @met_deadline == was.met_deadline
    and @world.is_server_up == was.world.is_server_up
    and @world.sensors.size == was.world.sensors.size
    and (if was.keeps_timetable() { @keeps_timetable() })
    and every other in 0..@world.sensors.size {
      other == id or identical(@world.sensors[other], was.world.sensors[other])
    }
    and every at: Duration {
      every event: Event {
        if was.agenda.has(at, event) { @agenda.has(at, event) }
      }
    }
}
