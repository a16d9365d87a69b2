test "the request in RFC 7252's appendix A is read and written" {
  datagram = concat([[0x41, 0x01, 0x7d, 0x35, 0x20, 0xbb], "temperature"])
  message = Message {
    kind: :confirmable,
    code: 0x01,
    id: 0x7d35,
    token: [0x20],
    options: [Option { number: 11, value: copy "temperature".bytes }],
  }

  expect decode(datagram) == message
  expect message.encode() == datagram
}

test "option numbers and sizes take extra bytes from 13 and from 269" {
  (number, header) = each<(u16, List<u8>)>(
    (12, [0xcc]),
    (13, [0xdd, 0, 0]),
    (268, [0xdd, 255, 255]),
    (269, [0xee, 0, 0, 0, 0]),
    (1000, [0xee, 0x02, 0xdb, 0x02, 0xdb]),
  )
  value = List.filled(number, u8('x'))
  message = Message { kind: :non_confirmable, code: 1, id: 2, options: [Option { number, value }] }
  expect message.encode() == concat([[0x50, 1, 0, 2], header, value])
  expect decode(message.encode()) == message
}

test "a short datagram, or one of another version, isn't CoAP" {
  expect decode([0x40, 1, 0]) fails :not_coap
  expect decode([each<u8>(0x00, 0x80, 0xc0), 1, 0, 7]) fails :not_coap
}

test "a format error is reported with the message's header" {
  datagram = each<List<u8>>(
    [0x49, 1, 0, 7, 1, 2, 3, 4, 5, 6, 7, 8, 9],  // a token of nine bytes
    [0x42, 1, 0, 7, 1],                          // a token that's cut short
    [0x40, 1, 0, 7, 0xff],                       // a marker with no payload
    [0x40, 1, 0, 7, 0xf0],                       // a reserved step
    [0x40, 1, 0, 7, 0x1f],                       // a reserved size
    [0x40, 1, 0, 7, 0xb2, 'a'],                  // an option that's cut short
    [0x40, 1, 0, 7, 0xe0, 0xff, 0xff],           // an option number over 65,535
    [0x41, 0, 0, 7, 1],                          // an empty message with a token
  )
  expect decode(datagram) fails :malformed(:confirmable, 7)
}

test "a message reads back as it was written" (message: Message) {
  if message.code == Code.empty.number { return }
  options = message.options.sorted_by(option => option.number)
  expect decode(message.encode()) == Message { ..message, options }
}

test "whatever is accepted is written back byte for byte" (first: u8, rest: List<u8>) {
  datagram = [0x40 | (first & 0x33)] + rest
  message = decode(datagram) catch _ { return }
  expect message.encode() == datagram
}

expect Option.of_number(:max_age, 0).value == []
expect Option.of_number(:max_age, 0x01_0000).value == [1, 0, 0]
