// Tries the built server on real sockets, with the largest and slowest requests, and many switches.
// The program's path is in PROGRAM, and a free port is in PORT.
import exec
import net
import settings
import tasks
import unix

const switches = 40  // They all ask at once, and half of them use each version.

// ## What's tried

// A full schedule has 292 changes. A light that stays on or off does so for all 180 days.
type Outcome = no_reply | full_schedule | stays_on | stays_off

// Each switch sends these in order, but only version 2 has marks. A reply to the oversized request
// would be noticed, since it would arrive in place of the next one's.
table Trial          | size: Size | has_saving: Bool | repeats: Size | expected: Outcome {
  oversized          | 1201       | true             | 1             | :no_reply
  largest            | 1200       | true             | 50            | :full_schedule
  overlapping        | 1200       | true             | 1             | :stays_on
  overlapping_marked | 1200       | true             | 1             | :stays_on
  crowded            | 1200       | true             | 1             | :stays_on
  bridged            | 1200       | true             | 1             | :stays_on
  all_skipped        | 1200       | false            | 1             | :stays_off
}

// Each trial has as many rules as fit in 1,200 bytes.
fn Trial.rules(self, version: u8) -> List<Rule> {
  count = if version == 1 { 167 } else { 166 }
  match self {
    :oversized | :largest => four_minute_rules(count)
    :overlapping => overlapping_rules(count)
    :overlapping_marked => overlapping_rules(count).map(marked)
    :crowded => crowded_rules(count)
    :bridged => bridged_rules(count)
    // With a saving, an autumn night could stretch one of these past ten minutes.
    :all_skipped => four_minute_rules(count).map(marked)
  }
}

// ## Rules

// In minutes, after midnight or from the sun's event.
type Boundary = clock(Int) | sunrise(Int) | sunset(Int)

// It applies every day.
data Rule { start: Boundary, end: Boundary, is_marked: Bool = false }

fn between(start: Int, end: Int) -> Rule { Rule { start: :clock(start), end: :clock(end) } }

fn marked(rule: Rule) -> Rule { Rule { ..rule, is_marked: true } }

// Each lights its own four minutes of every day, so there are far more changes than fit.
fn four_minute_rules(count: Size) -> List<Rule> {
  List.filled_by(count, i => between(8 * i, 8 * i + 4))
}

// These are for nights and days, in no order. They keep the light on, so all of them are sorted and
// merged for each of 180 days.
fn overlapping_rules(count: Size) -> List<Rule> {
  List.filled_by(count, i => {
    shift = 37 * i * i % 1441 - 720
    if i % 2 == 0 {
      Rule { start: :sunset(shift), end: :sunrise(720) }
    } else {
      Rule { start: :sunrise(shift), end: :sunset(720) }
    }
  })
}

// An unmarked rule keeps the light on, over 130 marked periods a day that never merge.
fn crowded_rules(count: Size) -> List<Rule> {
  starts = List.filled_by(count - 1, i => 11 * (37 * i % 130))
  starts.map(start => marked(between(start, start + 10))) + [between(0, 0)]
}

// The slowest found. Half of these are skipped, and bridge the gaps between the other half.
fn bridged_rules(count: Size) -> List<Rule> {
  pairs = count / 2
  var rules = List<Rule>()
  for i in 0..pairs {
    turn = 37 * i % pairs
    (start, end) = (1440 * turn / pairs, 1440 * (turn + 1) / pairs)
    rules.push(marked(between(start, end - 4)))
    rules.push(marked(between(end - 4, end % 1440)))
  }

  rules
}

// ## Requests and replies

// It's from Tromsø, on the longest vacation, with its id for a seed.
fn Trial.request(self, id: u32, version: u8) -> List<u8> {
  rules = @rules(version)
  var bytes = copy "DSKQ".bytes
  bytes.put_be32(id)
  bytes.extend([version, u8(rules.size)])
  bytes.put_be16(60)
  bytes.put_be32(69_649_200)
  bytes.put_be32(18_955_300)
  bytes.put_be32(id)
  bytes.push(255)
  if version == 2 {
    central_europe: [u8; 11] = [60, 3, 5, 6, 0, 120, 10, 5, 6, 0, 180]
    bytes.extend(if @has_saving { central_europe } else { [0; 11] })
  }

  for rule in rules {
    bytes.push(if rule.is_marked { 0xff } else { 0x7f })
    add_boundary(edit bytes, rule.start)
    add_boundary(edit bytes, rule.end)
  }

  bytes.grow_to(@size, 0)
  bytes
}

fn add_boundary(edit bytes: List<u8>, boundary: Boundary) {
  (kind, minutes): (u8, Int) = match boundary {
    :clock(time) => (0, time)
    :sunrise(shift) => (1, shift)
    :sunset(shift) => (2, shift)
  }

  bytes.push(kind)
  bytes.put_be16(u16.wrap(minutes))
}

// Waits for the next reply, which has to be a schedule for that request.
fn receive_schedule(socket: net.Socket, id: u32, version: u8) -> List<u8> {
  var reply = List<u8>()
  if tasks.limit_waits(10s, () => Udp.receive(socket, edit reply, 2000)) is not :ok(_, _) {
    panic("no reply")
  }

  if not reply.starts_with("DSKR") or reply.be32(4) != id { panic("not this request's reply") }
  if reply.get(8) != version { panic("not this request's version") }
  if reply.get(9) != 0 { panic("the request was refused") }
  reply
}

// Returns none for any other kind of schedule.
fn outcome_of(reply: [u8]) -> Outcome? {
  if reply.size == 1197 and reply.be16(10) == 292 and alternates(reply) { return :full_schedule }
  if reply.size != 29 or reply.be32(24) != 15_552_000 { return none }

  match reply[28] {
    0 => :stays_off
    1 => :stays_on
    else => none
  }
}

// Each change reverses the state before it, and comes later.
fn alternates(reply: [u8]) -> Bool {
  var state = reply[28], seconds = u32(0)
  for change in reply[29..].chunks(4) {
    next = (change.be32(0) else panic("a short change")) & 0xff_ffff
    if change[0] != 1 - state or next <= seconds { return false }
    state = change[0]
    seconds = next
  }

  true
}

// ## Running the trials

fn Trial.run(self, socket: net.Socket, id: u32, version: u8) {
  if Udp.write(socket, @request(id, version)) is not :sent { panic("couldn't send") }
  if @expected == :no_reply { return }

  if outcome_of(receive_schedule(socket, id, version)) != @expected {
    panic("{@name} in version {version} didn't get {@expected}")
  }
}

fn play_switch(port: net.Port, number: Int, version: u8) {
  :ok(socket) = Udp.connect("127.0.0.1", port) else panic("no socket")

  // No two requests have the same id, even from different switches.
  var id = u32(number * Trial.all.sum(trial => trial.repeats))
  for trial in Trial.all {
    if version == 1 and trial.rules(version).any(rule => rule.is_marked) { continue }

    for _ in 0..trial.repeats {
      id += 1
      trial.run(socket, id, version)
    }
  }
}

fn main() {
  program = Env.get("PROGRAM") else panic("PROGRAM isn't set")
  port = settings.port("PORT") else panic("PORT isn't set")
  command = exec.any_program(program, ["--listen", "127.0.0.1:{port}"])
  :started(server) = exec.start(command, exec.Start { output: :pipe, error: :inherit })
    else panic("the server didn't start")
  if Exec.stream(server, :output)?.next() is none { panic("the server didn't start") }

  _ = tasks.map_index(switches, number => play_switch(port, number, version: u8(1 + number % 2)))

  // On Windows, :term is a kill.
  stopped = exec.stop(server, :term, 10s)
  if stopped is not :exited(0) and Process.system() is not :windows {
    panic("the server didn't stop cleanly")
  }
}
