// Works out what a request asks for. One that can't be served fails with the response to send.
must not panic

import json
import ./coap { Code, Message }
import ./reading { GaugeName, Reading }
import ./response { Response, refusal }

pub type Request = read(gauge: GaugeName) | report(gauge: GaugeName, reading: Reading)

pub fn parse(message: Message) -> Request fails Response {
  match message.values(:uri_path).map(segment => segment.utf8_lossy()) {
    ["gauges", name] => {
      gauge = GaugeName.of(name)
        else fail refusal(:bad_request, "a gauge's name is 1 to 64 of a-z, 0-9, - and _")
      if message.code == Code.get.number { return :read(gauge) }
      if message.code != Code.put.number { fail refusal(:method_not_allowed, "use GET or PUT") }
      :report(gauge, parse_reading(message))
    }
    else => fail refusal(:not_found, "no such resource")
  }
}

fn parse_reading(message: Message) -> Reading fails Response {
  // allow(mass-assignment): every field of a reading is the gauge's to set
  json.decode<Reading>(message.payload) catch e { fail refusal(:bad_request, "{e}") }
}
