// These tests run the real main on a simulated network and clock.
import codec
import time
import server/scenarios { checkpoint, move_clock, send_sigterm, udp_connect_to, write_bytes }

with scenarios

// Starts the server with its clock at `now`, and connects the client "switch" to it.
fn with_server(now: Str, scenario: fn()) {
  scenarios.run(main, settings: ["--listen", "127.0.0.1:8090"], () => {
    udp_connect_to("switch", 8090)
    move_clock((time.parse(now) else panic("a bad time")) - Moment.from_ms(checkpoint().at))
    scenario()
  })
}

// Returns the reply, which is empty if there's none.
fn send(datagram: [u8], client: Str = "switch") -> List<u8> {
  write_bytes(client, datagram, 100ms).bytes()
}

fn hex(text: Str) -> List<u8> { codec.from_hex(text.replace(" ", "")) else panic("bad hex") }

fn padded(take bytes: List<u8>, size: Size = 64) -> List<u8> {
  bytes.grow_to(size, 0)
  bytes
}

test "a reply has the request's id and the server's time" {
  with_server("2027-01-06T12:00:00Z", () => {
    expect send(padded(hex("44534b51 0000002a 01")))
      == hex("44534b52 0000002a 01 00 000000006b3e2cc0")
  })
}

test "a request that's too short, or of another version, is refused" {
  with_server("2027-01-06T12:00:00Z", () => {
    expect send(padded(hex("44534b51 0000002a 01"), 63)) == hex("44534b52 0000002a 01 02")
    expect send(hex("44534b51 0000002a 02 00")) == hex("44534b52 0000002a 01 01")
  })
}

test "a datagram that isn't a request gets no reply" {
  with_server("2027-01-06T12:00:00Z", () => {
    expect send(hex("44534b51 0000002a 01")).is_empty()
    expect send(padded(hex("44534b52 0000002a 01"))).is_empty()
    expect send(padded(hex("44534b51 0000002a 01"), 1201)).is_empty()
    expect not send(padded(hex("44534b51 0000002a 01"), 1200)).is_empty()
  })
}

test "SIGTERM stops the server at once" {
  with_server("2027-01-06T12:00:00Z", () => {
    since = checkpoint()
    send_sigterm()
    expect since.exit_codes() == [0] and checkpoint().at - since.at < 1000
  })
}
