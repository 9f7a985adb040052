// Tries the built server on real sockets, with the largest and slowest requests, and many switches.
// The program's path is in PROGRAM, and a free port is in PORT.
import exec
import net
import settings
import tasks
import unix

const switches = 40  // Half of them use each version.
const requests_each = 50

// A request from Tromsø on vacation, up to its rules. It counts as many as fit in 1,200 bytes.
fn header(id: u32, version: u8) -> List<u8> {
  var bytes = copy "DSKQ".bytes
  bytes.put_be32(id)
  bytes.extend([version, if version == 1 { 167 } else { 166 }])
  bytes.put_be16(60)
  bytes.put_be32(69_649_200)
  bytes.put_be32(18_955_300)
  bytes.put_be32(id)
  bytes.push(255)
  if version == 2 { bytes.extend([60, 3, 5, 6, 0, 120, 10, 5, 6, 0, 180]) }
  bytes
}

// Adds a rule between two clock times, in minutes after midnight.
fn add_rule(edit bytes: List<u8>, weekdays: u8, start: Int, end: Int) {
  bytes.extend([weekdays, 0])
  bytes.put_be16(u16(start))
  bytes.push(0)
  bytes.put_be16(u16(end))
}

// Each rule lights its own four minutes of every day, so there are far more changes than fit.
fn largest_request(id: u32, version: u8) -> List<u8> {
  var bytes = header(id, version)
  for rule in 0..Int(bytes[9]) { add_rule(edit bytes, 0x7f, 8 * rule, 8 * rule + 4) }

  bytes.grow_to(1200, 0)
  bytes
}

// These are overlapping rules for nights and days, in no order. They keep the light on, so all of
// them are sorted and merged for each of 180 days.
fn overlapping_request(id: u32, version: u8) -> List<u8> {
  var bytes = header(id, version)
  for rule in 0..Int(bytes[9]) {
    bytes.extend([0x7f, u8(2 - rule % 2)])
    bytes.put_be16(u16.wrap(37 * rule * rule % 1441 - 720))
    bytes.push(u8(1 + rule % 2))
    bytes.put_be16(720)
  }

  bytes.grow_to(1200, 0)
  bytes
}

// An unmarked rule keeps the light on, over 130 marked periods a day that never merge.
fn crowded_request(id: u32) -> List<u8> {
  var bytes = header(id, 2)
  for rule in 0..165 {
    start = 11 * (37 * rule % 130)
    add_rule(edit bytes, 0xff, start, start + 10)
  }

  add_rule(edit bytes, 0x7f, 0, 0)
  bytes.grow_to(1200, 0)
  bytes
}

// The slowest found. 83 skipped periods a day bridge the gaps between 83 that aren't skipped.
fn bridged_request(id: u32) -> List<u8> {
  var bytes = header(id, 2)
  for pair in 0..83 {
    turn = 37 * pair % 83
    (start, end) = (1440 * turn / 83, 1440 * (turn + 1) / 83)
    add_rule(edit bytes, 0xff, start, end - 4)
    add_rule(edit bytes, 0xff, end - 4, end % 1440)
  }

  bytes.grow_to(1200, 0)
  bytes
}

// Marks every rule of a version 2 request.
fn with_marks(take request: List<u8>) -> List<u8> {
  for rule in 0..Int(request[9]) { request[36 + 7 * rule] |= 0x80 }

  request
}

fn ask(socket: net.Socket, request: [u8]) -> List<u8> {
  if Udp.write(socket, request) is not :sent { panic("couldn't send") }
  var reply = List<u8>()
  if tasks.limit_waits(10s, () => Udp.receive(socket, edit reply, 2000)) is not :ok(_, _) {
    panic("no reply")
  }

  reply
}

fn check_reply(reply: [u8], id: u32, version: u8) {
  if not reply.starts_with("DSKR") or reply.be32(4) != id { panic("not this request's reply") }
  if reply.get(8) != version { panic("not this request's version") }
  if reply.size != 1197 or reply[9] != 0 or reply.be16(10) != 292 { panic("not a full schedule") }

  var state = reply[28], seconds = u32(0)
  for change in reply[29..].chunks(4) {
    next = (change.be32(0) else panic("a short change")) & 0xff_ffff
    if change[0] != 1 - state or next <= seconds { panic("the changes don't alternate in order") }
    state = change[0]
    seconds = next
  }
}

fn check_steady(reply: [u8], state: u8) {
  if reply.size != 29 or reply.be32(24) != 15_552_000 or reply[28] != state {
    panic("not in state {state} for 180 days")
  }
}

fn play_switch(port: net.Port, number: Int, version: u8) {
  :ok(socket) = Udp.connect("127.0.0.1", port) else panic("no socket")

  // If this got a reply, it would arrive in place of the first real one.
  _ = Udp.write(socket, largest_request(0, version) + [0])

  for turn in 1..=requests_each {
    id = u32(number * requests_each + turn)
    check_reply(ask(socket, largest_request(id, version)), id, version)
  }

  check_steady(ask(socket, overlapping_request(u32(number), version)), state: 1)
  if version == 2 {
    check_steady(ask(socket, with_marks(overlapping_request(u32(number), version))), state: 1)
    check_steady(ask(socket, crowded_request(u32(number))), state: 1)
    check_steady(ask(socket, bridged_request(u32(number))), state: 1)

    // Four minutes are always skipped. These clocks never change, so no autumn night stretches one.
    var short = with_marks(largest_request(u32(number), version))
    for at in 25..36 { short[at] = 0 }

    check_steady(ask(socket, short), state: 0)
  }
}

fn main() {
  program = Env.get("PROGRAM") else panic("PROGRAM isn't set")
  port = settings.port("PORT") else panic("PORT isn't set")
  command = exec.any_program(program, ["--listen", "127.0.0.1:{port}"])
  :started(server) = exec.start(command, exec.Start { output: :pipe, error: :inherit })
    else panic("the server didn't start")
  if Exec.stream(server, :output)?.next() is none { panic("the server didn't start") }

  _ = tasks.map_index(switches, number => play_switch(port, number, version: u8(1 + number % 2)))

  // On Windows, :term is a kill.
  stopped = exec.stop(server, :term, 10s)
  if stopped is not :exited(0) and Process.system() is not :windows {
    panic("the server didn't stop cleanly")
  }
}
