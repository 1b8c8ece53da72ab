// Reaches a hub over TCP.

part of tensiometer

// A hub on the network. It connects when it's first used, and again after a connection is lost.
pub type TcpHub { peer: grants.Peer, patience: Duration, connection: net.Conn? = none }

// `patience` is the longest wait for each frame, so it has to exceed the time between samples.
pub fn TcpHub.new(take peer: grants.Peer, patience: Duration = 10s) -> TcpHub {
  TcpHub { peer, patience }
}

pub TcpHub is Hub {
  fn exchange(edit self, request: [u8], reply_size: Size) -> Hub.exchange uses network, tasks {
    var bytes = List<u8>()

    // The connection is put back only after a whole reply, so the rest of a late one can't be taken
    // for the start of the next.
    {
      connection = @connection.take() else dial(@peer)
      send(connection, request)
      receive(connection, edit bytes, reply_size, @patience)
      @connection = connection
    } catch cause {
      // A cancel and the end of `patience` can each look like the other to the wait that they end.
      return :ok(Reply { bytes, cut_off: if tasks.is_canceled() { :canceled } else { cause } })
    }

    :ok(Reply { bytes })
  }

  fn hang_up(edit self) { @connection = none }
}

fn dial(peer: grants.Peer) -> net.Conn fails LinkError {
  peer.connect() catch e { fail LinkError.unreachable("{e}") }
}

fn send(connection: net.Conn, request: [u8]) fails LinkError {
  match Net.write(connection, request) {
    :sent => {}
    :closed | :malformed => fail :closed
    :timed_out | :canceled => fail :timed_out
  }
}

// Reads until there are `size` bytes. The time limit is on each frame and not on each read, so that
// a trickle of bytes can't hold up an overload that has already arrived.
fn receive(connection: net.Conn, edit bytes: List<u8>, size: Size, patience: Duration)
    fails LinkError {
  proved require bytes.is_empty()
  claim bytes.size <= size and (fails or bytes.size == size)

  while bytes.size < size {
    decreases size - bytes.size

    frame_end = min((bytes.size + 1).round_up(frame_size), size)
    tasks.limit_waits(patience, () => read_between(connection, edit bytes, frame_end, size))
  }
}

// Reads until there are at least `least` bytes, and at most `most`.
fn read_between(connection: net.Conn, edit bytes: List<u8>, least: Size, most: Size)
    fails LinkError {
  proved require bytes.size <= least <= most
  claim bytes.size <= most and (fails or bytes.size >= least)

  while bytes.size < least {
    decreases least - bytes.size

    answer = Net.read(connection, edit bytes, most - bytes.size)
    if bytes.size > most { panic("a read gives no more than it's asked for") }
    match answer {
      :ok(count) => if count == 0 { panic("a read waits for at least one byte") }
      :closed | :malformed => fail :closed
      :timed_out | :canceled => fail :timed_out
    }
  }
}
