// The connection between the adapter and a *helper*, which is this same program, started with a
// flag that gives it another job. The helpers are the launcher and the tracer.

import exec
import io
import net
import sockets { Sockets }
import system { FsError }

pub const own_program = "/proc/self/exe"

// Why the tracer has stopped a thread. An `:unknown_seek` may have been in the pipe.
pub type Suspicion = seek_in_pipe | unknown_seek | short_write

// `:all_clear` means that the command has ended, and the tracer suspected nothing.
pub type Message = ready | go | cannot_start(FsError) | suspects(Suspicion) | all_clear

// Each is sent as its position here.
const messages: List<Message> = [Message.ready, Message.go, Message.all_clear]
  + FsError.all.map(why => Message.cannot_start(why))
  + Suspicion.all.map(suspicion => Message.suspects(suspicion))

// The other end has gone, or couldn't be connected.
pub data Broken {}

pub type Channel { end: net.Conn }

// Returns the adapter's end, and the one to give to the helper as its only extra descriptor.
pub fn Channel.open() -> (Channel, net.Conn) {
  :ok(own, other) = take Sockets.pair() else fail Broken {}
  (Channel { end: own }, other)
}

// Returns the helper's end.
pub fn Channel.inherited() -> Channel {
  :ok(end) = take Exec.inherited("3") else fail Broken {}
  Channel { end }
}

// If the other end has gone, that shows when its answer is asked for.
pub fn Channel.send(self, message: Message) {
  position = messages.find(message) else panic("every message is listed")
  _ = Net.write(@end, [u8(position)])
}

// Returns none if the other end has gone.
pub fn Channel.receive(self) -> Message? {
  var bytes = List<u8>()
  match Net.read(@end, edit bytes, 1) {
    :ok(_) => messages.get(try bytes.first())
    :closed | :malformed => none
    :timed_out | :canceled => fail io.Error { path: own_program, reason: :canceled }
  }
}

pub fn Channel.wait_for(self, message: Message) {
  if @receive() != message { fail Broken {} }
}

pub fn Channel.close(self) { Net.close(@end) }
