// Gauges and wardens for the scenes, which begin in one of the ways in scenes.tests.
// The protocol's numbers are written out here, so that a wrong one in the server shows.
import server/scenarios { udp_connect_to, write_bytes }
import ./coap { Message, Option }

pub const settings: List<Text> = ["--listen", "127.0.0.1:8090"]

// A client has a UDP port of its own for as long as it keeps its name.
pub type Client { name: Text, last_id: u16 = 0 }

pub fn Client.new(name: Str) -> Client {
  udp_connect_to(name, 8090)
  Client { name }
}

// Sends a datagram, unless it's empty, and returns the next message that arrives within the limit.
pub fn Client.send_bytes(self, bytes: [u8], limit: Duration = 200ms) -> Message? {
  received = write_bytes(@name, bytes, limit).bytes()
  if received.is_empty() { return none }
  coap.decode(received) catch _ { panic("the server sent a malformed message") }
}

pub fn Client.send(self, message: Message) -> Message? { @send_bytes(message.encode()) }

// Sends a request with a new message ID, and returns the response.
pub fn Client.ask(edit self, request: Message) -> Message {
  @last_id += 1
  reply = @send(Message { ..request, id: @last_id }) else panic("the server didn't respond")
  expect reply.kind == :acknowledgment and reply.id == @last_id and reply.token == request.token
  reply
}

pub fn Client.report(edit self, gauge: Str, reading: Str) -> Text {
  code_of(@ask(put("gauges/{gauge}", reading)))
}

// Reports a reading from the weir, which has to be accepted.
pub fn Client.measure(edit self, reading: Str) { expect @report("weir", reading) == "2.04" }

pub fn Client.set_watch(edit self, gauge: Str, watch: Str) -> Text {
  code_of(@ask(put("gauges/{gauge}/watch", watch)))
}

// Returns what's at that path under /gauges, or else the response's code.
pub fn Client.read(edit self, path: Str) -> Text {
  reply = @ask(get("gauges/{path}"))
  if code_of(reply) == "2.05" { reply.payload.utf8_lossy() } else { code_of(reply) }
}

pub fn Client.subscribe(edit self, path: Str, token: u8 = 1) -> Message {
  @ask(observe(path, token, []))
}

pub fn Client.receive(self, limit: Duration) -> Message? { @send_bytes([], limit) }

// Returns the next notification, which has to come within the limit.
pub fn Client.notification(self, limit: Duration = 200ms) -> Message {
  message = @receive(limit) else panic("no notification came")
  expect message.kind == :confirmable and code_of(message) == "2.05"
  message
}

// Acknowledges each notification until there's a pause, and returns what they said.
pub fn Client.hear_all(self, pause: Duration = 300ms) -> List<Text> {
  var heard = List<Text>(), outgoing = List<u8>()
  while @send_bytes(outgoing, pause) is some(message) {
    expect message.kind == :confirmable and number_option(message, 14) == 60
    heard.push(message.payload.utf8_lossy())
    outgoing = acknowledgment(message).encode()
  }

  heard
}

pub fn acknowledgment(message: Message) -> Message {
  Message { kind: :acknowledgment, code: 0, id: message.id }
}

pub fn observe(path: Str, token: u8, value: coap.OptionValue) -> Message {
  with_option(Message { ..get("gauges/{path}"), token: [token] }, 6, value)
}

pub fn request(method: u8, path: Str, payload: Str = "") -> Message {
  options = path.split('/').map(segment => Option { number: 11, value: copy segment.bytes })
  Message { kind: :confirmable, code: method, id: 0, options, payload: copy payload.bytes }
}

pub fn get(path: Str) -> Message { request(1, path) }

pub fn put(path: Str, payload: Str) -> Message { request(3, path, payload) }

pub fn with_option(take message: Message, number: u16, value: coap.OptionValue) -> Message {
  message.options.push(Option { number, value })
  message
}

// A reading from the hour before a scene begins, in the form that the server writes it.
pub fn reading_at(minute: Int, stage: Str) -> Text {
  "\{\"stage_m\":{stage},\"measured_at\":{time_at(minute)}}"
}

fn time_at(minute: Int) -> Text { "\"2027-03-01T08:{minute.zero_pad(2)}:00.000Z\"" }

pub fn reading_from(measured_at: Moment, stage: Str) -> Text {
  "\{\"stage_m\":{stage},\"measured_at\":\"{measured_at}\"}"
}

pub fn list_of(readings: [Text]) -> Text { "[{readings.join(",")}]" }

pub const calm = `{"flooding":false,"silent":false,"floods":0,"last_flood":null}`

// The status of a gauge that has flooded and isn't silent. The times are minutes of that same hour.
pub fn flood_status(floods: Int, began: Int, peak: (Str, Int), ended: Int? = none) -> Text {
  ended_at = ended.map(minute => time_at(minute)) else "null"
  "\{\"flooding\":{ended is none},\"silent\":false,\"floods\":{floods},\"last_flood\":"
    + "\{\"began_at\":{time_at(began)},\"peak_m\":{peak.0},\"peak_at\":{time_at(peak.1)},"
    + "\"ended_at\":{ended_at}}}"
}

pub fn watch_of(flood: Str, clear: Str, seconds: Int = 86_400) -> Text {
  "\{\"flood_m\":{flood},\"clear_m\":{clear},\"silent_after_s\":{seconds}}"
}

// A response's code, such as "2.05".
pub fn code_of(message: Message) -> Text {
  "{message.code >> 5}.{Int(message.code & 31).zero_pad(2)}"
}

// A response's code, and then its payload.
pub fn code_and_text(message: Message) -> Text {
  "{code_of(message)} {message.payload.utf8_lossy()}"
}

pub fn number_option(message: Message, number: u16) -> Int? {
  option = try message.options.first_where(each => each.number == number)
  var value = 0
  for byte in option.value { value = value * 256 + byte }
  value
}

pub fn is_observed(message: Message) -> Bool { number_option(message, 6) is not none }

// RFC 7641's test of whether a client takes a notification as newer than the last (section 3.4).
pub fn is_fresher(later: Message, earlier: Message) -> Bool {
  (v1, v2) =
    (number_option(earlier, 6) else return false, number_option(later, 6) else return false)
  (v1 < v2 and v2 - v1 < (1 << 23)) or (v1 > v2 and v1 - v2 > (1 << 23))
}
