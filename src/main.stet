// dusk --listen HOST:PORT
//
// A UDP server that turns a wall switch's lighting rules into a list of switching times. It keeps
// no state: each reply depends only on its request and the time.

import cli
import net
import serving
import tasks
import ./protocol
import ./sun
import ./units { ClockTime }
import ./wire

data Options is cli.Cli {
  listen: net.Address,  // where switches send their requests
}

// So the claims of handle_datagram cover all that the server sends.
claim never uses Udp.reply except [handle_datagram]

data Datagram { sender: net.Peer, bytes: List<u8> }

// A clock that's before 1 January 2025 can't have been set. A wrong one that's later isn't noticed.
fn is_set(now: ClockTime) -> Bool { now >= 1_735_689_600 }

// Returns the reply to a datagram that arrives at the Unix time `now`, or none to stay silent.
pub fn answer(datagram: [u8], now: ClockTime) -> List<u8>? {
  claim never panics except [sun.sundial_is_far_off]
  claim terminates

  // A sender's address can be forged, so a larger reply could be used to flood someone else.
  claim if result is some(reply) { reply.size <= datagram.size }

  // Every request is answered, and nothing else is.
  claim (result is not none) == protocol.is_request(datagram)

  // A valid one gets its household's plan for this time, with all the changes that fit.
  claim if result is some(reply) and protocol.is_valid(datagram) {
    wire.decode_request(datagram) returns household
      and protocol.says_household(datagram, household)
      and protocol.is_schedule(
        reply,
        protocol.id_of(datagram),
        protocol.reply_version(datagram),
        household.plan(now, (datagram.size - 29) / 4),
      )
  }

  // Any other is told a fault that it really has.
  claim if result is some(reply) and not protocol.is_valid(datagram) {
    protocol.is_refusal(reply, protocol.id_of(datagram), protocol.reply_version(datagram), reply[9])
      and protocol.has_fault(datagram, reply[9])
  }

  // A schedule covers 180 days, or less only if there's no room for another change.
  claim if result is some(reply) and protocol.is_valid(datagram) {
    reply.be32(24) is some(covered)
      and covered <= 15_552_000
      and (covered == 15_552_000 or reply.size + 4 > datagram.size)
  }

  // A switch has time to ask again before its schedule runs out.
  claim if result is some(reply) and protocol.is_valid(datagram) {
    reply.be32(20) is some(wait)
      and reply.be32(24) is some(covered)
      and 0 < wait < covered
      and wait <= 86_400
  }

  // It isn't made to ask needlessly often, and it has half of its schedule left for retries.
  claim if result is some(reply) and protocol.is_valid(datagram) {
    reply.be32(20) is some(wait)
      and reply.be32(24) is some(covered)
      and wait >= min(covered / 2, 86_400)
      and covered - wait >= covered / 2
  }

  id = try wire.request_id(datagram)
  version = wire.reply_version(datagram)
  household = wire.decode_request(datagram) catch refusal {
    return wire.encode_refusal(id, version, refusal)
  }

  wire.encode_schedule(id, version, household.plan(now, wire.room_for_changes(datagram.size)))
}

fn handle_datagram(socket: net.Socket, datagram: Datagram) {
  claim before Udp.reply(_, to, bytes) {
    to == datagram.sender and bytes.size <= datagram.bytes.size
  }

  // No switch is told anything by a clock that's before 2025.
  claim before Udp.reply(_, _, bytes) {
    any Clock.now() returned now {
      now.seconds() >= 1_735_689_600
        and answer(datagram.bytes, now.seconds()) is some(reply)
        and reply == bytes
    }
  }

  claim Udp.reply.calls.size <= 1

  // Only such a clock leaves a request unanswered.
  claim if protocol.is_request(datagram.bytes) {
    Udp.reply called or any Clock.now() returned now { now.seconds() < 1_735_689_600 }
  }

  // A switch that hears nothing keeps its last schedule, which is better than a wrong one.
  now = Clock.now().seconds()
  if not is_set(now) { return }

  reply = answer(datagram.bytes, now) else return

  // If this reply isn't sent, the switch asks again, as it does when one is lost.
  _ = Udp.reply(socket, datagram.sender, reply)
}

fn next_datagram(socket: net.Socket) -> tasks.Next<Datagram> {
  var bytes = List<u8>()
  match Udp.receive(socket, edit bytes, wire.max_request_size) {
    :ok(_, sender) => :ok(Datagram { sender, bytes })
    :refused | :timed_out => :not_yet
    :closed | :canceled | :malformed => :done
  }
}

type SocketFailed {}

SocketFailed is Shown {
  fn text(self) -> LogLine { "the socket failed" }
}

// Answers datagrams until it's canceled. Each has its own task, so a panic ends only that one.
fn serve(socket: net.Socket) {
  tasks.workers<Datagram>(
    limits: tasks.request_limits,
    () => next_datagram(socket),
    datagram => handle_datagram(socket, datagram),
  )
  if not tasks.is_canceled() { fail SocketFailed {} }
}

// The exit code is 0 after SIGTERM, 2 for a bad option, and 1 for any other failure.
fn main() {
  Options { listen: address } = cli.read<Options>("dusk")
  _serving = serving.begin()
  socket = net.listen_udp(address.host, address.port)
  if not is_set(Clock.now().seconds()) {
    Log.line("the clock is before 2025, so no request is answered until it's set")
  }

  Console.line("listening on {address}")
  tasks.cancel_when(() => serve(socket), () => { _ = Signal.wait_for_term() })
}
