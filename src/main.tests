// These tests run the real main on a simulated network and clock.
import sim
import server/scenarios { checkpoint, move_clock, send_sigterm, udp_connect_to, write_bytes }
import ./client { Reply, evening_request, hex, padded, patched, read_reply, reply_to, request_from }
import ./fixtures {
  at, clock, evening, in_london, is_about, january_noon, marked, six_to_eleven, spring, sydney,
  until_sunrise,
}
import ./planner { Household }
import ./schedule { Change }
import ./units { day }

with scenarios

const start_of_2025 = at("2025-01-01T00:00Z")

fn set_clock(now: ClockTime) {
  move_clock(Moment.from_seconds(now) - Moment.from_ms(checkpoint().at))
}

// Starts the server with its clock at `now`, and connects the client "switch" to it.
fn with_server(now: ClockTime, scenario: fn()) {
  scenarios.run(main, settings: ["--listen", "127.0.0.1:8090"], () => {
    udp_connect_to("switch", 8090)
    set_clock(now)
    scenario()
  })
}

// Returns the reply, which is empty if there's none.
fn send(datagram: [u8], client: Str = "switch") -> List<u8> {
  write_bytes(client, datagram, 100ms).bytes()
}

// ## Answering

test "a switch gets its present state, its next changes and a time to ask again" {
  with_server(january_noon, () => {
    bytes = send(evening_request())
    expect bytes[..20] == hex("44534b52 0000002a 01 00 0008 000000006b3e2cc0") and bytes.size == 61

    // The sun sets at 16:08, and four days later at 16:13.
    Reply { now, ask_again, covered, state, changes } = read_reply(bytes)
    expect ask_again == 86_400 and state == :off
    expect changes[0].is_on and is_about(changes[0].time, "2027-01-06T15:38Z")
    expect changes[1] == Change { time: at("2027-01-06T23:00Z"), is_on: false }
    expect changes[7] == Change { time: at("2027-01-09T23:00Z"), is_on: false }
    expect is_about(now + covered, "2027-01-10T15:43Z")
  })
}

// The other files' tests call `answer`, and this shows that a switch would get the same.
test "the server sends what `answer` returns for the time, for each kind of request" {
  distant = Household { location: sydney, offset: 0, rules: [evening] }
  request = each(
    evening_request(69),
    evening_request(1200),
    patched(evening_request(100), 24, "14"),  // It's on vacation.
    request_from(in_london([six_to_eleven])),
    request_from(in_london([until_sunrise])),
    request_from(in_london([marked(until_sunrise)])),
    request_from(distant, version: 1),
    padded(hex("44534b51 0000002a 01"), 63),
    hex("44534b51 0000002a 02 00"),
    hex("44534b51 0000002a 03 00"),
  )
  with_server(january_noon, () => {
    for now in [january_noon, january_noon + day, spring, at("2027-09-11T12:00Z")] {
      set_clock(now)
      expect send(request) == reply_to(request, now)
    }
  })
}

test "switches that ask at once each get their own reply" {
  with_server(january_noon, () => {
    for i in 0..3 { udp_connect_to("switch-{i}", 8090) }

    replies = simulate(only: [], () => tasks.map_index(3, i => {
      var request = evening_request(64 + 4 * i)
      request[7] = u8(i)
      send(request, "switch-{i}")
    }))

    for i, reply in replies {
      expect reply[7] == i and read_reply(reply).changes.size == 8 + i
    }
  })
}

test "a datagram that isn't a request gets no reply" {
  with_server(january_noon, () => {
    expect send(hex("44534b51 0000002a 01")).is_empty()
    expect send(padded(hex("44534b52 0000002a 01"))).is_empty()
    expect send(padded(hex("44534b51 0000002a 01"), 1201)).is_empty()
    expect not send(padded(hex("44534b51 0000002a 01"), 1200)).is_empty()
  })
}

// ## An unset clock

test "a server whose clock is before 2025 is silent, and answers as soon as it gets there" {
  request = request_from(in_london([six_to_eleven]))
  version_1 =
    request_from(Household { ..in_london([six_to_eleven]), daylight_saving: none }, version: 1)
  version_9 = padded(hex("44534b51 0000002a 09"))
  unset = each(-1, 0, at("2000-01-01T00:00Z"), start_of_2025 - 1)
  with_server(january_noon, () => {
    for datagram in [request, version_1, version_9] {
      set_clock(unset)
      expect send(datagram).is_empty()
    }

    set_clock(start_of_2025)
    reply = read_reply(send(request))
    expect reply.now == start_of_2025 and reply.times(from: :off)[..2] == [64_800, 82_800]
    expect send(version_9) == hex("44534b52 0000002a 01 01")
  })
}

test "a server that starts with its clock before 2025 says so once, and keeps running" {
  (now, lines) = each((-1, 1), (0, 1), (start_of_2025 - 1, 1), (start_of_2025, 0))
  scenarios.run(main, autostart: false, settings: ["--listen", "127.0.0.1:8090"], () => {
    set_clock(now)
    since = checkpoint()
    scenarios.start([])
    udp_connect_to("switch", 8090)
    for _ in 0..2 { expect send(evening_request()).is_empty() == (lines == 1) }

    set_clock(january_noon)
    expect read_reply(send(evening_request())).now == january_noon
    expect since.log_lines().size == lines and since.exit_codes().is_empty()
    expect since.log_lines().all(line => line.contains("clock is before 2025"))
  })
}

// ## Exiting

test "SIGTERM stops the server at once" {
  with_server(january_noon, () => {
    since = checkpoint()
    send_sigterm()
    expect since.exit_codes() == [0] and checkpoint().at - since.at < 1000
  })
}

test "serving outlasts a network error, and fails if the socket closes" {
  socket = net.listen_udp("127.0.0.1", 8090)
  Udp.receive.answer_next(:refused)
  Udp.receive.answer_next(:closed)
  expect serve(socket) fails SocketFailed {}
  expect Udp.receive.calls.size == 2
}

test "a missing or bad address exits with 2" {
  arguments = each("", "--listen x")
  scenarios.run(main, autostart: false, () => {
    expect scenarios.run_command(arguments).exit_code == 2
  })
}

test "a port that's in use exits with 1" {
  with_server(january_noon, () => {
    expect scenarios.run_command("--listen 127.0.0.1:8090").exit_code == 1
  })
}
