// Responses, and the messages that carry them.
must not panic

import json
import ./coap { Code, Format, Message, Option }
import ./reading { Reading }

// How long a client may take a reading for the current one.
const max_age_seconds = 60

pub data Response { code: Code, options: List<Option> = [], payload: List<u8> = [] }

// The reason is a diagnostic payload, which is for people to read.
pub fn refusal(code: Code, reason: Str) -> Response {
  Response { code, payload: copy reason.bytes }
}

pub fn of_reading(reading: Reading) -> Response {
  options: List<Option> = [
    Option.of_number(:content_format, Format.json.number),
    Option.of_number(:max_age, max_age_seconds),
  ]
  Response { code: :content, options, payload: json.encode(reading).into_bytes() }
}

// The response to a confirmable request travels in its acknowledgment. Any other needs an ID of the
// server's, which is made from the request's so that nothing has to be remembered about the client.
pub fn Response.in_reply_to(self, request: Message) -> Message {
  Message {
    kind: if request.kind is :confirmable { :acknowledgment } else { :non_confirmable },
    code: @code.number,
    id: if request.kind is :confirmable { request.id } else { request.id | coap.first_response_id },
    token: request.token,
    options: @options,
    payload: @payload,
  }
}
