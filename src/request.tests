import time
import ./clients { put, reading_at }

data Served is json.Json { measured_at: Text }

test "a report is understood exactly when wardens could be sent its time in RFC 3339" (
  report: Reading,
) {
  served = json.decode<Served>(response.of_reading(report).payload)
  message = put("gauges/weir", json.encode(report))
  if time.parse(served.measured_at) == report.measured_at {
    expect parse(message) is :report("weir", parsed) and parsed.readings == [report]
  } else {
    expect parse(message) fails Response { code: :bad_request, .. }
  }
}

fn parsed(payload: Str) -> Request? {
  parse(put("gauges/weir", payload)) catch _ { none }
}

test "a list of one reading is the same request as that reading alone" (report: Reading) {
  expect parsed("[{json.encode(report)}]") == parsed(json.encode(report))
}

test "a list may begin with whatever a reading may" {
  start = each("", " \t\r\n", "\u{feff}", "\u{feff} ")
  reading = reading_at(1, "1.1")
  expect parsed("{start}{reading}") is some(alone) and parsed("{start}[ {reading} ]") == alone
}
