// The connection between the adapter and a *helper*, which is this same program, started with a
// flag that gives it another job. The helpers are the launcher and the tracer.

import exec
import io
import net
import sockets { Sockets }
import system { FsError }
import ./seeks { Finding }

pub const own_program = "/proc/self/exe"

pub type Message = ready | go | cannot_start(FsError) | found(Finding)

// Each is sent as its position here.
const messages: List<Message> = [Message.ready, Message.go]
  + FsError.all.map(why => Message.cannot_start(why))
  + Finding.all.map(finding => Message.found(finding))

// The other end has gone, or couldn't be connected.
pub data Broken {}

pub type Channel { end: net.Conn }

// Returns the adapter's end, and the one to give to the helper as its only extra descriptor.
pub fn Channel.open() -> (Channel, net.Conn) {
  :ok(own, other) = take Sockets.pair() else fail Broken {}
  (Channel { end: own }, other)
}

// Returns the helper's end.
pub fn Channel.inherited() -> Channel {
  :ok(end) = take Exec.inherited("3") else fail Broken {}
  Channel { end }
}

// If the other end has gone, that shows when its answer is asked for.
pub fn Channel.send(self, message: Message) {
  position = messages.find(message) else panic("every message is listed")
  _ = Net.write(@end, [u8(position)])
}

// Returns none if the other end has gone.
pub fn Channel.receive(self) -> Message? {
  var bytes = List<u8>()
  match Net.read(@end, edit bytes, 1) {
    :ok(_) => messages.get(try bytes.first())
    :closed | :malformed => none
    :timed_out | :canceled => fail io.Error { path: own_program, reason: :canceled }
  }
}

pub fn Channel.wait_for(self, message: Message) {
  if @receive() != message { fail Broken {} }
}

pub fn Channel.close(self) { Net.close(@end) }
