// The port that reaches the handler, and the only routes by which this package may use it.

part of liquid_handler

// The serial line to one handler. Your program provides it, as the demo does for a real device.
pub port Serial {
  // Your program calls this before it connects, since a package may not choose a device.
  open(device: Path) reads device, writes device within 5s -> opened | failed(Text)

  // Sends all of the bytes, in order.
  write(bytes: [u8]) within 5s -> written | failed(Text)

  // Returns the bytes that have arrived, and waits if there are none. Running out of time is
  // normal here, and mustn't lose any bytes: the package looks at its own deadline and asks again.
  read() within 100ms -> received(List<u8>) | failed(Text)
}

// Whatever is added later, it can reach the line only by way of an Arm's checks.
claim never uses Serial.write except [Link.transmit]
claim never uses Link.transmit except [Arm.connect, Arm.send]

// Nor can it swallow a reply, or start a session other than by `connect`.
claim never uses Serial.read except [Link.await_acknowledgement]
claim never uses Link.await_acknowledgement except [Arm.connect, Sent.confirm]
claim never uses Arm.connect except [connect]

// Every command after the hello belongs to a step that the layout allowed, and that gets counted.
claim never uses Arm.send except [Handler.perform]
