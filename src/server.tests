// Scenes about CoAP's rules for messages and options.
import server/scenarios { wait }
import ./clients {
  acknowledgment, code_and_text, code_of, get, number_option, put, reading_at, request, with_option,
}
import ./scenes { with_weir }

with scenarios

test "a ping, a malformed message or a stray response is reset only if it's confirmable" {
  with_weir((client, _) => {
    rests: List<List<u8>> = [[0, 0, 7], [1, 0, 7, 0xff], [0x45, 0, 7], [0xe1, 0, 7]]
    for rest in rests {
      expect client.send_bytes([u8(0x40)] + rest)?.encode() == [0x70, 0, 0, 7]
      for first in [u8(0x50), 0x60, 0x70, 0x80] { expect client.send_bytes([first] + rest) is none }
    }
  })
}

test "a request in an acknowledgment or a reset isn't carried out" {
  with_weir((client, _) => {
    report = put("gauges/weir", reading_at(20, "2.000"))
    expect client.send(Message { ..report, kind: :acknowledgment }) is none
    expect client.send(Message { ..report, kind: :reset }) is none
    expect client.read("weir") == reading_at(0, "1.000")
  })
}

test "a non-confirmable request gets a non-confirmable response with its token" {
  with_weir((client, _) => {
    read = Message { ..get("gauges/weir"), kind: :non_confirmable, id: 5, token: [1, 2] }
    expect client.send(read) is some(reply)
      and reply.kind == :non_confirmable
      and reply.id == 0x8005
      and reply.token == [1, 2]
      and reply.payload == reading_at(0, "1.000")
    expect client.send(with_option(read, 9, [])) is none
  })
}

test "two non-confirmable requests get responses with different IDs" {
  with_weir((client, _) => {
    read = Message { ..get("gauges/weir"), kind: :non_confirmable }
    expect client.send(Message { ..read, id: 0x0005, token: [1] }) is some(first)
      and client.send(Message { ..read, id: 0x8005, token: [2] }) is some(second)
      and first.id != second.id
  })
}

test "a late copy of a non-confirmable request gets a response that's known for a duplicate" {
  with_weir((client, _) => {
    read = Message { ..get("gauges/weir"), kind: :non_confirmable, id: 5 }
    first = client.send(read)
    expect client.send(Message { ..read, id: 9 }) is not none
    wait(4m)
    expect first is not none and client.send(read) == first
  })
}

test "the IDs of non-confirmable responses wrap around without meeting those of notifications" {
  with_weir((client, _) => {
    read = Message { ..get("gauges/weir"), kind: :non_confirmable }
    expect client.send(Message { ..read, id: 0xffff })?.id == 0xffff
    expect client.send(Message { ..read, id: 7 })?.id == 0x8000
  })
}

// Four rounds of the test below fit in the 247 seconds for which an ID mustn't be used again.
type RequestIds = List<u16> where it.size <= 4

test "whatever IDs a client picks, each message that the server numbers has its own" (
  picked: RequestIds,
) {
  with_weir((gauge, warden) => {
    var asked = Set<u16>(), heard = Set<u16>()
    _ = warden.subscribe("weir")
    for round, base in picked {
      // IDs that differ in a single bit are the likeliest to be confused.
      for id in [base] + List.filled_by(16, bit => base ^ u16(1 << bit)) {
        if not asked.add(id) { continue }
        read = Message { ..get("gauges/weir"), kind: :non_confirmable, id }
        expect warden.send(read) is some(reply) and heard.add(reply.id)
        expect gauge.send(read) is not none
      }

      expect gauge.report("weir", reading_at(20 + round, "2.000")) == "2.04"
      notification = warden.notification()
      expect heard.add(notification.id) and warden.send(acknowledgment(notification)) is none
      wait(55s)
    }
  })
}

test "options are obeyed, ignored or refused as RFC 7252 says" {
  with_weir((client, _) => {
    cases: List<(u16, coap.OptionValue, Text)> = [
      (3, ['h'], "2.05"),         // Uri-Host
      (3, [], "4.02"),            // one that's too short
      (7, [0x16, 0x33], "2.05"),  // Uri-Port
      (17, [50], "2.05"),         // Accept
      (17, [0, 50], "2.05"),      // with a leading zero
      (17, [], "4.06"),           // text/plain
      (17, [0, 0, 50], "4.02"),   // too long
      (4, [1], "2.05"),           // ETag, which is elective
      (5, [], "4.02"),            // If-None-Match, which is critical
      (35, ['x'], "5.05"),        // Proxy-Uri
      (39, ['x'], "5.05"),        // Proxy-Scheme
    ]
    for (number, value, expected) in cases {
      expect code_of(client.ask(with_option(get("gauges/weir"), number, value))) == expected
    }

    accepts_twice = with_option(with_option(get("gauges/weir"), 17, [50]), 17, [50])
    expect code_of(client.ask(accepts_twice)) == "4.02"
    expect code_of(client.ask(request(31, "gauges/weir"))) == "4.05"
  })
}

test "a report is JSON of at most 1,024 bytes" {
  with_weir((client, _) => {
    reading = reading_at(20, "2.000")
    expect code_of(client.ask(with_option(put("gauges/weir", reading), 12, [60]))) == "4.15"

    reply = client.ask(put("gauges/weir", reading.pad_end(1025)))
    expect code_of(reply) == "4.13" and number_option(reply, 60) == 1024
    expect code_of(client.ask(with_option(put("gauges/weir", reading.pad_end(1024)), 12, [50])))
      == "2.04"
  })
}

test "the gauges are listed a page at a time, and a page fits in 1,024 bytes" {
  with_weir((client, _) => {
    core = get(".well-known/core")
    reply = client.ask(core)
    expect reply.payload == "</gauges/weir>;ct=50;obs" and number_option(reply, 12) == 40

    names = List.filled_by(10, i => "{i}".repeat(64))
    for name in names { expect client.report(name, reading_at(0, "1.000")) == "2.01" }

    links = names.map(name => "</gauges/{name}>;ct=50;obs").join(",")
    page = client.ask(core).payload
    expect page == "{links},</.well-known/core?after={names[9]}>;rel=\"next\"" and page.size <= 1024

    rest = client.ask(with_option(core, 15, "after={names[9]}".into_bytes()))
    expect rest.payload == "</gauges/weir>;ct=50;obs"
    expect code_of(client.ask(with_option(core, 17, [50]))) == "4.06"
    expect code_of(client.ask(put(".well-known/core", ""))) == "4.05"
  })
}

test "a listing starts after any valid name, and ignores other queries" {
  with_weir((client, _) => {
    for name in ["ford", "mill"] { expect client.report(name, reading_at(0, "1")) == "2.01" }
    cases: List<(Text, Text)> = [
      ("after=g", "2.05 </gauges/mill>;ct=50;obs,</gauges/weir>;ct=50;obs"),
      ("after=weir", "2.05 "),
      ("after=Weir", "4.00 a gauge's name is 1 to 64 of a-z, 0-9, - and _"),
      ("rt=x", "2.05 </gauges/ford>;ct=50;obs,</gauges/mill>;ct=50;obs,</gauges/weir>;ct=50;obs"),
    ]
    for (query, expected) in cases {
      reply = client.ask(with_option(get(".well-known/core"), 15, copy query.bytes))
      expect code_and_text(reply) == expected
    }
  })
}
