// Responses, and the messages that carry them.
must not panic

import ./coap { Code, Message, Option }

pub data Response { code: Code, options: List<Option> = [], payload: List<u8> = [] }

// The reason is a diagnostic payload, which is for people to read.
pub fn refusal(code: Code, reason: Str) -> Response {
  Response { code, payload: copy reason.bytes }
}

// The response to a confirmable request travels in its acknowledgment.
pub fn Response.in_reply_to(self, request: Message) -> Message {
  Message {
    kind: if request.kind is :confirmable { :acknowledgment } else { :non_confirmable },
    code: @code.number,
    id: request.id,
    token: request.token,
    options: @options,
    payload: @payload,
  }
}
