import time
import ./clients { put }

data Served is json.Json { measured_at: Text }

test "a report is understood exactly when wardens could be sent its time in RFC 3339" (
  report: Reading,
) {
  served = json.decode<Served>(response.of_reading(report).payload)
  message = put("gauges/weir", json.encode(report))
  if time.parse(served.measured_at) == report.measured_at {
    expect parse(message) is :report("weir", parsed) and parsed.readings == [report]
  } else {
    expect parse(message) fails Response { code: :bad_request, .. }
  }
}
