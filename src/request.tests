import time
import ./clients { put, reading_at }

data Served is json.Json { measured_at: Text }

test "a report is understood exactly when wardens could be sent its time in RFC 3339" (
  sent: Reading,
) {
  served = json.decode<Served>(response.of_reading(sent).payload)
  message = put("gauges/weir", json.encode(sent))
  if time.parse(served.measured_at) == sent.measured_at {
    expect parse(message) is :report("weir", parsed) and parsed.readings == [sent]
  } else {
    expect parse(message) fails Response { code: :bad_request, .. }
  }
}

fn parsed(payload: Str) -> Request? {
  parse(put("gauges/weir", payload)) catch _ { none }
}

test "a list of one reading is the same request as that reading alone" (sent: Reading) {
  expect parsed("[{json.encode(sent)}]") == parsed(json.encode(sent))
}

test "a list may begin with whatever a reading may" {
  start = each("", " \t\r\n", "\u{feff}", "\u{feff} ")
  reading = reading_at(1, "1.1")
  expect parsed("{start}{reading}") is some(alone) and parsed("{start}[ {reading} ]") == alone
}

// ## The words of a refusal

// The JSON library writes these, and may have a programmer in mind. So here is all that an
// installer should be told of each field's value.
fn plain_reasons(field: Str) -> List<Text> {
  match field {
    "measured_at" => ["is null", "must be a date and time, such as 2026-01-02T03:04:05Z"]
    "silent_after_s" => [
      "is null",
      "must be a whole number",
      "can't have an exponent",
      "is out of range",
      "must be 1 to 604800",
    ]
    else => [
      "is null",
      "must be a number",
      "must have at most 3 digits after the point",
      "is out of range",
      "isn't valid",
      "must be -1000 to 9000",
    ]
  }
}

test "whatever value a field is given, a refusal names that field in an installer's words" (
  sample: json.Sample,
) {
  (resource, prefix, field, shape) = each(
    ("weir", "", "measured_at", `{"stage_m":1,"measured_at":?}`),
    ("weir", "[0].", "measured_at", `[{"stage_m":1,"measured_at":?}]`),
    ("weir", "", "stage_m", `{"stage_m":?,"measured_at":"2027-03-01T08:00:00Z"}`),
    ("weir/watch", "", "flood_m", `{"flood_m":?,"clear_m":-1000,"silent_after_s":1}`),
    ("weir/watch", "", "clear_m", `{"flood_m":9000,"clear_m":?,"silent_after_s":1}`),
    ("weir/watch", "", "silent_after_s", `{"flood_m":3,"clear_m":2,"silent_after_s":?}`),
  )
  payload = shape.replace("?", sample.tree().json())
  _ = parse(put("gauges/{resource}", payload)) catch refused {
    if payload.size > 1024 {
      expect refused.code == :too_large
    } else {
      allowed = plain_reasons(field).map(reason => "\"{prefix}{field}\": {reason}")
      expect refused.code == :bad_request and allowed.has(refused.payload.utf8_lossy())
    }

    return
  }
}
