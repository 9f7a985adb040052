// These tests run the real main on a simulated network and clock.
import sim
import server/scenarios { checkpoint, move_clock, send_sigterm, udp_connect_to, write_bytes }
import ./client { evening_request, hex, padded, request_from }
import ./fixtures {
  at, clock, evening, extreme_times, in_london, is_about, january_noon, london, marked,
  six_to_eleven, spring, sydney, until_sunrise,
}
import ./planner { Household }
import ./rules { Rule }
import ./schedule { Change }

with scenarios

const start_of_2025 = at("2025-01-01T00:00Z")

fn set_clock(now: ClockTime) {
  move_clock(Moment.from_seconds(now) - Moment.from_ms(checkpoint().at))
}

// Starts the server with its clock at `now`, and connects the client "switch" to it.
fn with_server(now: ClockTime, scenario: fn()) {
  scenarios.run(main, settings: ["--listen", "127.0.0.1:8090"], () => {
    udp_connect_to("switch", 8090)
    set_clock(now)
    scenario()
  })
}

// Returns the reply, which is empty if there's none.
fn send(datagram: [u8], client: Str = "switch") -> List<u8> {
  write_bytes(client, datagram, 100ms).bytes()
}

fn time_of(reply: [u8]) -> Int { Int.wrap(reply.be64(12) else panic("no time")) }

fn changes_in(reply: [u8]) -> List<Change> {
  now = time_of(reply)
  reply[29..].chunks(4).map(bytes => Change {
    time: now + ((bytes.be32(0) else panic("a short change")) & 0xff_ffff),
    is_on: bytes[0] == 1,
  })
}

test "a switch gets its present state, its next changes and a time to ask again" {
  with_server(january_noon, () => {
    reply = send(evening_request())
    expect reply[..20] == hex("44534b52 0000002a 01 00 0008 000000006b3e2cc0")
    expect reply.size == 61 and reply.be32(20) == 86_400 and reply[28] == 0

    // The sun sets at 16:08, and four days later at 16:13.
    changes = changes_in(reply)
    expect changes[0].is_on and is_about(changes[0].time, "2027-01-06T15:38Z")
    expect changes[1] == Change { time: at("2027-01-06T23:00Z"), is_on: false }
    expect changes[7] == Change { time: at("2027-01-09T23:00Z"), is_on: false }
    expect is_about(january_noon + (reply.be32(24) else 0), "2027-01-10T15:43Z")
  })
}

test "more padding gets more changes" {
  with_server(at("2027-01-06T18:00Z"), () => {
    expect changes_in(send(evening_request(68))).size == 9
    expect changes_in(send(evening_request(69))).size == 10

    reply = send(evening_request(1200))
    expect reply[28] == 1 and changes_in(reply).size == 292
    expect at("2027-01-06T18:00Z") + (reply.be32(24) else 0) == at("2027-06-01T23:00Z")
  })
}

test "a daily rule fills the largest reply" {
  with_server(january_noon, () => {
    now = january_noon
    home = Household { location: london, offset: 0, rules: [six_to_eleven] }
    reply = send(request_from(home, 1200, version: 1))
    changes = changes_in(reply)
    expect reply[28] == 0 and changes.size == 292
    expect changes[0] == Change { time: now + 21_600, is_on: true }
    expect changes[291] == Change { time: now + 12_567_600, is_on: false }
    expect reply.be32(24) == 12_636_000 and reply.be32(20) == 86_400

    small = send(request_from(home, version: 1))
    expect changes_in(small) == changes[..8] and small.be32(24) == 367_200
  })
}

test "a reply with room covers 180 days, and leaves out a change at the second that it ends" {
  mondays = Rule { weekdays: 0x01, start: clock(12), end: clock(13) }
  request =
    request_from(Household { location: london, offset: 0, rules: [mondays] }, 1200, version: 1)
  (delay, count, last, is_on) = each((0, 50, 14_950_800, false), (1, 51, 15_551_999, true))
  now = january_noon + delay
  reply = answer(request, now) else panic("no reply")
  expect changes_in(reply).size == count and reply.be32(24) == 15_552_000
  expect changes_in(reply).last() == Change { time: now + last, is_on }
}

test "with no rules, the light is off for 180 days" {
  request =
    request_from(Household { location: london, offset: 0, rules: [] }, each(64, 1200), version: 1)
  reply = answer(request, january_noon) else panic("no reply")
  expect reply[28] == 0 and changes_in(reply).is_empty() and reply.be32(24) == 15_552_000
}

test "a switch on vacation gets the same varied times when it asks again" {
  with_server(january_noon, () => {
    var request = evening_request(100)
    at_home = changes_in(send(request))
    request[24] = 20
    away = changes_in(send(request))
    expect away.size == at_home.size and away != at_home
    for i, change in away { expect (change.time - at_home[i].time).abs() <= 20 * 60 }

    move_clock(24h)
    expect changes_in(send(request))[..15] == away[2..]
  })
}

test "the server sends what `answer` returns, for each kind of request" {
  (now, request) = each(
    (spring, request_from(in_london([six_to_eleven]))),
    (at("2027-09-11T12:00Z"), request_from(in_london([until_sunrise]))),
    (at("2027-09-11T12:00Z"), request_from(in_london([marked(until_sunrise)]))),

    // These are refused: for their size, their version, and a clock that's far from the sun's.
    (january_noon, padded(hex("44534b51 0000002a 01"), 63)),
    (january_noon, hex("44534b51 0000002a 02 00")),
    (january_noon, hex("44534b51 0000002a 03 00")),
    (
      january_noon,
      request_from(Household { location: sydney, offset: 0, rules: [evening] }, version: 1),
    ),
  )
  with_server(now, () => { expect send(request) == client.reply_to(request, now) })
}

test "switches that ask at once each get their own reply" {
  with_server(january_noon, () => {
    for i in 0..3 { udp_connect_to("switch-{i}", 8090) }

    replies = simulate(only: [], () => tasks.map_index(3, i => {
      var request = evening_request(64 + 4 * i)
      request[7] = u8(i)
      send(request, "switch-{i}")
    }))

    for i, reply in replies { expect reply[7] == i and changes_in(reply).size == 8 + i }
  })
}

test "the poles and the date line get a schedule, even at the ends of the clock's range" {
  offset = each("fd30", "0348")
  latitude = each("faa2b580", "00000000", "055d4a80")
  longitude = each("f5456b00", "0aba9500")
  now = each(extreme_times)

  // On the longest vacation, from 12 hours before sunset until 12 hours after sunrise.
  request =
    hex("44534b51 0000002a 01 01 {offset} {latitude} {longitude} ffffffff ff 7f 02fd30 0102d0")
  expect answer(padded(request), now) is some(reply)
    and reply[9] == 0
    and reply.be64(12) == u64.wrap(now)
}

// In seconds from the request.
fn times_in(reply: [u8]) -> List<Int> {
  changes_in(reply).map(change => change.time - time_of(reply))
}

fn reply_to(home: Household, now: ClockTime, size: Size = 64) -> List<u8> {
  answer(request_from(home, size), now) else panic("no reply")
}

// test/readme_switch.py has a switch follow this reply to its end.
test "a schedule can run out with the light on" {
  reply = reply_to(in_london([evening]), at("2027-01-06T20:00Z"))
  expect reply[28] == 1 and changes_in(reply)[7].is_on and reply.be32(24) == 356_400
  expect times_in(reply) == [10_800, 70_739, 97_200, 157_218, 183_600, 243_699, 270_000, 330_182]
}

test "a datagram that isn't a request gets no reply" {
  with_server(january_noon, () => {
    expect send(hex("44534b51 0000002a 01")).is_empty()
    expect send(padded(hex("44534b52 0000002a 01"))).is_empty()
    expect send(padded(hex("44534b51 0000002a 01"), 1201)).is_empty()
    expect not send(padded(hex("44534b51 0000002a 01"), 1200)).is_empty()
  })
}

test "a server whose clock is before 2025 is silent, and answers as soon as it gets there" {
  request = request_from(in_london([six_to_eleven]))
  version_1 =
    request_from(Household { ..in_london([six_to_eleven]), daylight_saving: none }, version: 1)
  version_9 = padded(hex("44534b51 0000002a 09"))
  unset = each(-1, 0, at("2000-01-01T00:00Z"), start_of_2025 - 1)
  with_server(january_noon, () => {
    for datagram in [request, version_1, version_9] {
      set_clock(unset)
      expect send(datagram).is_empty()
    }

    set_clock(start_of_2025)
    reply = send(request)
    expect time_of(reply) == start_of_2025 and reply[28] == 0
    expect times_in(reply)[..2] == [64_800, 82_800]
    expect send(version_9) == hex("44534b52 0000002a 01 01")
  })
}

test "a server that starts with its clock before 2025 says so once, and keeps running" {
  (now, lines) = each((-1, 1), (0, 1), (start_of_2025 - 1, 1), (start_of_2025, 0))
  scenarios.run(main, autostart: false, settings: ["--listen", "127.0.0.1:8090"], () => {
    set_clock(now)
    since = checkpoint()
    scenarios.start([])
    udp_connect_to("switch", 8090)
    for _ in 0..2 { expect send(evening_request()).is_empty() == (lines == 1) }

    set_clock(january_noon)
    expect time_of(send(evening_request())) == january_noon
    expect since.log_lines().size == lines and since.exit_codes().is_empty()
    expect since.log_lines().all(line => line.contains("clock is before 2025"))
  })
}

test "SIGTERM stops the server at once" {
  with_server(january_noon, () => {
    since = checkpoint()
    send_sigterm()
    expect since.exit_codes() == [0] and checkpoint().at - since.at < 1000
  })
}

test "serving outlasts a network error, and fails if the socket closes" {
  socket = net.listen_udp("127.0.0.1", 8090)
  Udp.receive.answer_next(:refused)
  Udp.receive.answer_next(:closed)
  expect serve(socket) fails SocketFailed {}
  expect Udp.receive.calls.size == 2
}

test "a missing or bad address exits with 2" {
  arguments = each("", "--listen x")
  scenarios.run(main, autostart: false, () => {
    expect scenarios.run_command(arguments).exit_code == 2
  })
}

test "a port that's in use exits with 1" {
  with_server(january_noon, () => {
    expect scenarios.run_command("--listen 127.0.0.1:8090").exit_code == 1
  })
}
