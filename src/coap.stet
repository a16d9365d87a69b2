// CoAP messages, and their format in a datagram (RFC 7252, section 3).
must not panic

import cursor

const version: u8 = 1
const header_size = 4
const max_token_size = 8
const payload_marker: u8 = 0xff

// How long after a message is first sent a copy of it, or an answer to it, may arrive.
pub const exchange_lifetime = 247s

// The cases are in the order of their numbers in a header.
pub type Kind = confirmable | non_confirmable | acknowledgment | reset

pub type MessageId = u16

// The server's own message IDs are split in two, so that the halves can't collide. Those from here
// up are for non-confirmable responses.
pub const first_response_id: MessageId = 0x8000

pub type Token = List<u8> where it.size <= max_token_size
pub type OptionValue = List<u8> where it.size <= 0xffff
pub data Option { number: u16, value: OptionValue }

pub data Message {
  kind: Kind,
  code: u8,
  id: MessageId,
  token: Token = [],
  options: List<Option> = [],
  payload: List<u8> = [],
}

// A code has a class in its top three bits, and is written as class.detail.
pub table Code        | number: u8 {
  empty               | 0x00
  get                 | 0x01
  put                 | 0x03
  created             | 0x41  // 2.01
  changed             | 0x44  // 2.04
  content             | 0x45  // 2.05
  bad_request         | 0x80  // 4.00
  bad_option          | 0x82  // 4.02
  not_found           | 0x84  // 4.04
  method_not_allowed  | 0x85  // 4.05
  not_acceptable      | 0x86  // 4.06
  conflict            | 0x89  // 4.09, from RFC 8132
  too_large           | 0x8d  // 4.13
  unsupported_format  | 0x8f  // 4.15
  service_unavailable | 0xa3  // 5.03
  no_proxying         | 0xa5  // 5.05
}

// The options that this server knows, and the sizes that their values may have.
pub table OptionName | number: u16 | min_size: Int | max_size: Int | may_repeat: Bool {
  uri_host           | 3           | 1             | 255           | false
  observe            | 6           | 0             | 3             | false
  uri_port           | 7           | 0             | 2             | false
  uri_path           | 11          | 0             | 255           | true
  content_format     | 12          | 0             | 2             | false
  max_age            | 14          | 0             | 4             | false
  uri_query          | 15          | 0             | 255           | true
  accept             | 17          | 0             | 2             | false
  proxy_uri          | 35          | 1             | 1034          | false
  proxy_scheme       | 39          | 1             | 255           | false
  size1              | 60          | 0             | 4             | false
}

pub table Format | number: u32 {
  links          | 40
  json           | 50
}

// A number is written in as few bytes as it needs, so 0 is empty.
pub fn Option.of_number(name: OptionName, value: u32) -> Option {
  bytes = value.be_bytes()
  start = bytes.find_where(byte => byte != 0) else bytes.size
  Option { number: name.number, value: copy bytes[start..] }
}

pub fn Message.is_request(self) -> Bool {
  @kind is :confirmable | :non_confirmable and 0x01 <= @code <= 0x1f
}

pub fn Message.reset(id: MessageId) -> Message {
  Message { kind: :reset, code: Code.empty.number, id }
}

// ## Options
//
// An option of the wrong size, or a repeat of one that can't be repeated, counts as unknown
// (section 5.4). An unknown option is ignored unless it's critical, which the odd numbers are.

pub fn Message.values(self, name: OptionName) -> List<OptionValue> {
  var found = @options.filter(option => option.number == name.number).map(option => option.value)
  if not name.may_repeat { found.truncate(1) }
  found.filter(value => name.min_size <= value.size <= name.max_size)
}

pub fn Message.number(self, name: OptionName) -> u32? {
  var number = u32(0)
  for byte in try @values(name).first() { number = (number <<% 8) | byte }
  number
}

pub fn Message.has_unknown_critical_option(self) -> Bool {
  known = OptionName.all.filter(name => name.number % 2 == 1).flat_map(name => @values(name))
  @options.count(option => option.number % 2 == 1) > known.size
}

// ## Reading

// A malformed message still has a header, which is enough to reject it by.
pub type DecodeError = not_coap | malformed(kind: Kind, id: MessageId)

data FormatError {}

pub fn decode(datagram: [u8]) -> Message fails DecodeError {
  [first, code, id_high, id_low, ..] = datagram else fail :not_coap
  if (first >> 6) != version { fail :not_coap }
  kind = Kind.all[(first >> 4) & 3]
  id = (u16(id_high) << 8) | id_low

  var message = Message { kind, code, id }
  message.read_body(token_size: first & 15, datagram[header_size..]) catch _ {
    fail :malformed(kind, id)
  }

  message
}

fn Message.read_body(edit self, token_size: Int, body: [u8]) {
  if @code == Code.empty.number and not body.is_empty() { fail FormatError {} }
  var input = cursor.new(body), number = u16(0)
  @token = Token.of(copy input.bytes(token_size)) else fail FormatError {}
  while not input.is_at_end() {
    first = input.u8()
    if first == payload_marker {
      if input.is_at_end() { fail FormatError {} }
      @payload = copy input.rest
      return
    }

    number = u16.of(number + read_extended(edit input, first >> 4)) else fail FormatError {}
    size = read_extended(edit input, first & 15)
    value = OptionValue.of(copy input.bytes(size)) else fail FormatError {}
    @options.push(Option { number, value })
  }
}

// An option's size, and the step from the last option's number, each begin as four bits. Larger
// ones go on in the next one or two bytes.
fn read_extended(edit input: cursor.Cursor, nibble: u8) -> Int {
  match nibble {
    0..=12 => nibble
    13 => Int(input.u8()) + 13
    14 => Int(input.be16()) + 269
    else => fail FormatError {}
  }
}

// ## Writing

pub fn Message.encode(self) -> List<u8> {
  var bytes: List<u8> = [(version << 6) | (u8(Int(@kind)) << 4) | u8(@token.size), @code]
  bytes.put_be16(@id)
  bytes.extend(@token)

  var last_number = u16(0)
  for option in @options.sorted_by(option => option.number) {
    (step_nibble, step_bytes) = extended(option.number - last_number)
    (size_nibble, size_bytes) = extended(u16(option.value.size))
    bytes.push((step_nibble << 4) | size_nibble)
    bytes.extend(step_bytes + size_bytes + option.value)
    last_number = option.number
  }

  if not @payload.is_empty() {
    bytes.push(payload_marker)
    bytes.extend(@payload)
  }

  bytes
}

type Nibble = u8 where it <= 15

fn extended(number: u16) -> (Nibble, List<u8>) {
  match number {
    0..=12 => (u8(number), [])
    13..=268 => (13, [u8(number - 13)])
    else => (14, copy (number - 269).be_bytes()[..])
  }
}
