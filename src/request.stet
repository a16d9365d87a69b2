// Works out what a request asks for. One that can't be served fails with the response to send.
must not panic

import json
import ./coap { Code, Format, Message, Option }
import ./period { year_0, year_10000 }
import ./reading { GaugeName, Reading }
import ./report { Report }
import ./response { Response, refusal }
import ./topic { Topic }
import ./watch { Watch }

// The most that's sure to fit in a datagram on any path (RFC 7252, section 4.6).
const max_payload_size = 1024

const byte_order_mark = "\u{feff}"  // JSON may begin with one.

pub type Request =
  | list(after: GaugeName?)
  | read(Topic)
  | subscribe(Topic)
  | unsubscribe(Topic)
  | report(gauge: GaugeName, report: Report)
  | read_watch(gauge: GaugeName)
  | set_watch(gauge: GaugeName, watch: Watch)

pub fn parse(message: Message) -> Request fails Response {
  if message.has_unknown_critical_option() { fail refusal(:bad_option, "unsupported option") }
  if not message.values(:proxy_uri).is_empty() or not message.values(:proxy_scheme).is_empty() {
    fail refusal(:no_proxying, "this isn't a proxy")
  }

  match message.values(:uri_path).map(segment => segment.utf8_lossy()) {
    [".well-known", "core"] => parse_listing(message)
    ["gauges", name] => parse_for_gauge(message, name)
    ["gauges", name, "watch"] => parse_for_watch(message, name)
    ["gauges", name, "status"] => parse_for_status(message, name)
    else => fail refusal(:not_found, "no such resource")
  }
}

fn parse_name(name: Str) -> GaugeName fails Response {
  GaugeName.of(name)
    else fail refusal(:bad_request, "a gauge's name is 1 to 64 of a-z, 0-9, - and _")
}

// Other queries are filters, which RFC 6690 lets a server ignore.
fn parse_listing(message: Message) -> Request fails Response {
  if message.code != Code.get.number { fail refusal(:method_not_allowed, "use GET") }
  check_accepts(message, :links)
  for query in message.values(:uri_query) {
    if query.strip_prefix("after=") is some(name) { return :list(parse_name(name.utf8_lossy())) }
  }

  :list(none)
}

fn parse_for_gauge(message: Message, name: Str) -> Request fails Response {
  gauge = parse_name(name)
  if message.code == Code.put.number { return :report(gauge, parse_report(message)) }
  if message.code != Code.get.number { fail refusal(:method_not_allowed, "use GET or PUT") }
  parse_get(message, Topic { gauge, kind: :reading })
}

// A watch can't be observed, so the Observe option is ignored (RFC 7641, section 4.1).
fn parse_for_watch(message: Message, name: Str) -> Request fails Response {
  gauge = parse_name(name)
  if message.code == Code.put.number { return :set_watch(gauge, parse_watch(message)) }
  if message.code != Code.get.number { fail refusal(:method_not_allowed, "use GET or PUT") }
  check_accepts(message, :json)
  :read_watch(gauge)
}

fn parse_for_status(message: Message, name: Str) -> Request fails Response {
  gauge = parse_name(name)
  if message.code != Code.get.number { fail refusal(:method_not_allowed, "use GET") }
  parse_get(message, Topic { gauge, kind: :status })
}

fn parse_get(message: Message, topic: Topic) -> Request fails Response {
  check_accepts(message, :json)
  match message.number(:observe) {
    some(0) => :subscribe(topic)
    some(1) => :unsubscribe(topic)
    else => :read(topic)
  }
}

fn check_accepts(message: Message, format: Format) fails Response {
  if message.number(:accept) is some(wanted) and wanted != format.number {
    fail refusal(:not_acceptable, "the only format is {format.number}")
  }
}

fn check_payload(message: Message, what: Str) fails Response {
  if message.number(:content_format) is some(format) and format != Format.json.number {
    fail refusal(:unsupported_format, "{what} is JSON")
  }

  if message.payload.size > max_payload_size {
    fail Response { code: :too_large, options: [Option.of_number(:size1, max_payload_size)] }
  }
}

fn parse_report(message: Message) -> Report fails Response {
  check_payload(message, "a reading")

  listed = decode_readings(message.payload) catch e { fail refusal(:bad_request, explain(e)) }
  if not listed.all(each => year_0 <= each.measured_at < year_10000) {
    fail refusal(:bad_request, "measured_at isn't in the years 0 to 9999")
  }

  Report.of(listed)
    else fail refusal(:bad_request, "a list needs a reading, and only one height for each time")
}

fn decode_readings(payload: [u8]) -> List<Reading> {
  is_list = (payload.strip_prefix(byte_order_mark) else payload).trim_start().starts_with("[")

  // allow(mass-assignment): every field of a reading is the gauge's to set
  if is_list { json.decode<List<Reading>>(payload) } else { [json.decode<Reading>(payload)] }
}

// For a number in place of a date, the library's own advice is meant for a programmer.
fn explain(take e: json.Error) -> Text {
  if e.reason.starts_with("must be a date and time") {
    e.reason = "must be a date and time, such as 2026-01-02T03:04:05Z"
  }

  "{e}"
}

fn parse_watch(message: Message) -> Watch fails Response {
  check_payload(message, "a watch")

  // allow(mass-assignment): every field of a watch is the sender's to set
  json.decode<Watch>(message.payload) catch e { fail refusal(:bad_request, "{e}") }
}
