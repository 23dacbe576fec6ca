// One device, the server's record of it, and the messages between them. The caller plays the
// network: it may deliver any message in flight, at any time, any number of times, or never.
import ./device { Device }
import ./protocol { Nonce, ToDevice, ToServer }
import ./server { Twin }

pub type Message = to_server(ToServer) | to_device(ToDevice)

// A link numbers its messages from 1, in the order that they're sent. The nodes never see this.
pub type Serial = Int

pub type Outcome = at_server(server.Outcome) | at_device(device.Outcome)
pub data Delivery { outcome: Outcome, reply: Serial? }

pub type Link {
  pub readonly twin: Twin = Twin.new(),
  pub readonly device: Device,
  pub readonly in_flight: Map<Serial, Message> = Map(),
  pub readonly last_sent: Serial = 0,
}

pub fn Link.new(nonce: Nonce) -> Link { Link { device: Device.boot(none, nonce) } }

// Whether the device has the latest settings, and the server knows that it does.
pub fn Link.is_in_sync(self) -> Bool {
  saved = @device.saved else return false
  saved.config == @twin.desired and @twin.reported == saved
}

// The protocol's one assumption is that a device never draws a nonce for which this is false.
pub fn Link.is_fresh(self, nonce: Nonce) -> Bool {
  @in_flight.all((_, message) => not (message is :to_device(:welcome(used, _)) and used == nonce))
}

pub fn Link.change(edit self, name: Str, value: Str?) { @twin.change(name, value) }

// The device boots after a crash.
pub fn Link.restart(edit self, nonce: Nonce) {
  require @is_fresh(nonce)

  @device = Device.boot(@device.saved, nonce)
}

// The device boots after a factory reset.
pub fn Link.reset(edit self, nonce: Nonce) {
  require @is_fresh(nonce)

  @device = Device.boot(none, nonce)
}

pub fn Link.check_in(edit self) -> Serial {
  @last_sent += 1
  @in_flight[@last_sent] = :to_server(@device.check_in())
  @last_sent
}

// The message stays in flight, so that it can arrive again.
pub fn Link.deliver(edit self, serial: Serial) -> Delivery {
  require @in_flight.has(serial)

  (outcome, reply) = hand_over(@in_flight[serial], edit @twin, edit @device)
  message = reply else return Delivery { outcome, reply: none }
  @last_sent += 1
  @in_flight[@last_sent] = message
  Delivery { outcome, reply: @last_sent }
}

// The network has no more copies of this message.
pub fn Link.forget(edit self, serial: Serial) { _ = @in_flight.swap_remove(serial) }

fn hand_over(message: Message, edit twin: Twin, edit sensor: Device) -> (Outcome, Message?) {
  match message {
    :to_server(request) => {
      (outcome, reply) = twin.receive(request)
      (:at_server(outcome), reply.map(answer => Message.to_device(answer)))
    }
    :to_device(answer) => {
      (outcome, reply) = sensor.receive(answer)
      (:at_device(outcome), reply.map(request => Message.to_server(request)))
    }
  }
}
