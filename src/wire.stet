// The bytes of requests and replies. README.md describes them for a switch's programmer.

// The two differ, so that a forged sender can't make two servers answer each other forever.
const request_magic = "DSKQ"
const reply_magic = "DSKR"
const version: u8 = 1

// Every version of the protocol begins with the magic, an id, the version and one more byte.
const prefix_size = 10

// A reply is never larger than its request, so a switch pads its request to make room.
pub const min_request_size = 64

// This passes through any IPv6 network in one piece. Longer datagrams are dropped.
pub const max_request_size = 1200

const status_ok: u8 = 0

pub table Refusal | status: u8 {
  unknown_version | 1
  too_short       | 2
}

// Returns none if the datagram isn't a request in any version of this protocol.
pub fn request_id(datagram: [u8]) -> u32? {
  if datagram.size < prefix_size or not datagram.starts_with(request_magic) { return none }
  datagram.be32(4)
}

pub fn check_request(datagram: [u8]) fails Refusal {
  if datagram.get(8) != version { fail :unknown_version }
  if datagram.size < min_request_size { fail :too_short }
}

fn reply_prefix(id: u32, status: u8) -> List<u8> {
  var bytes = copy reply_magic.bytes
  bytes.put_be32(id)
  bytes.push(version)
  bytes.push(status)
  bytes
}

pub fn encode_refusal(id: u32, refusal: Refusal) -> List<u8> { reply_prefix(id, refusal.status) }

pub fn encode_time(id: u32, now: Int) -> List<u8> {
  var bytes = reply_prefix(id, status_ok)
  bytes.put_be64(u64.wrap(now))  // The field is signed, in two's complement.
  bytes
}
