// Responses, and the messages that carry them.
must not panic

import json
import ./coap { Code, Format, Kind, Message, MessageId, Option, Token }
import ./reading { GaugeName, Reading }
import ./response_ids { ResponseId }
import ./round { Notice, ObserveNumber }
import ./topic { Snapshot }
import ./watch { Watch }

// How long a client may take a reading or a status for the current one.
const max_age_seconds = 60

const retry_after_seconds = 5

// With the longest names, this many links and one to the next page fit in 1,024 bytes.
pub const links_per_page = 10

pub data Response { code: Code, options: List<Option> = [], payload: List<u8> = [] }

// The reason is a diagnostic payload, which is for people to read.
pub fn refusal(code: Code, reason: Str) -> Response {
  Response { code, payload: copy reason.bytes }
}

pub fn try_later(reason: Str) -> Response {
  Response {
    ..refusal(:service_unavailable, reason),
    options: [Option.of_number(:max_age, retry_after_seconds)],
  }
}

// Lists the first page of these gauges in the CoRE link format (RFC 6690).
pub fn of_gauges(names: [GaugeName]) -> Response {
  page = names.first_items(links_per_page)
  var links = page.map(name => "</gauges/{name}>;ct={Format.json.number};obs")
  if names.size > page.size and page.last() is some(last) {
    links.push("</.well-known/core?after={last}>;rel=\"next\"")
  }

  options: List<Option> = [Option.of_number(:content_format, Format.links.number)]
  Response { code: :content, options, payload: links.join(",").into_bytes() }
}

pub fn of_reading(reading: Reading) -> Response { of_json(json.encode(reading)) }

pub fn of_watch(watch: Watch) -> Response { of_json(json.encode(watch)) }

fn of_json(take text: Text) -> Response {
  options: List<Option> = [
    Option.of_number(:content_format, Format.json.number),
    Option.of_number(:max_age, max_age_seconds),
  ]
  Response { code: :content, options, payload: text.into_bytes() }
}

pub fn of_snapshot(snapshot: Snapshot) -> Response {
  match snapshot {
    :reading(reading) => of_reading(reading)
    :status(status, _) => of_json(json.encode(status.value))
  }
}

pub fn of_observed(snapshot: Snapshot, observe_number: ObserveNumber) -> Response {
  var response = of_snapshot(snapshot)
  response.options.push(Option.of_number(:observe, observe_number))
  response
}

pub fn notification(notice: Notice) -> Message {
  claim result.kind == :confirmable and result.id == notice.id and result.token == notice.token
  claim result.payload == match notice.snapshot {
    :reading(reading) => json.encode(reading).bytes
    :status(status, _) => json.encode(status.value).bytes
  }

  of_observed(notice.snapshot, notice.observe_number).message(:confirmable, notice.id, notice.token)
}

// The response to a confirmable request travels in its acknowledgment.
pub fn Response.acknowledging(self, request: Message) -> Message {
  @message(:acknowledgment, request.id, request.token)
}

pub fn Response.non_confirmable(self, id: ResponseId, token: Token) -> Message {
  @message(:non_confirmable, id, token)
}

fn Response.message(self, kind: Kind, id: MessageId, token: Token) -> Message {
  Message { kind, code: @code.number, id, token, options: @options, payload: @payload }
}
