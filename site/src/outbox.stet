// Sends a message, and keeps one that has come too soon until its turn. That's kept here and not in
// its screen, so that it still goes if the writer looks at another. It's never stored on the
// device.
import ../../share/slowing
import ../../src/conversations { MessageText }
import ../../src/private_messages

pub type Destination = conversation(id: Text) | private(other_id: Text)

// If it's no longer waiting, it couldn't be sent, and is the writer's to send again.
pub data Kept { text: MessageText, is_waiting: Bool }

pub var kept = Map<Destination, Kept>()

pub fn is_waiting(to: Destination) -> Bool { @kept.get(to)?.is_waiting == true }

// Returns true if it has gone, and false if it's waiting for its turn.
pub fn send(to: Destination, text: MessageText) -> Bool {
  wait = await try_send(to, text) else return true
  send_later(to, text, wait)
  false
}

// Returns how long to wait, if it's too soon.
fn try_send(to: Destination, text: MessageText) -> Duration? {
  {
    match to {
      :conversation(id) => await Server.conversations.send(id, text)
      :private(other_id) => await Server.private_messages.send(other_id, text)
    }
  } catch e {
    return slowing.wait_in(e) else fail e
  }

  _ = @kept.swap_remove(to)
  none
}

action send_later(to: Destination, text: MessageText, first_wait: Duration) {
  skip if running for to

  @kept[to] = Kept { text, is_waiting: true }
  var wait = first_wait

  // Another of the account's messages may take the turn, and this one then waits for the next.
  loop {
    await sleep(wait)
    next_wait = await try_send(to, text) catch e {
      @kept[to] = Kept { text, is_waiting: false }
      fail e
    }

    wait = next_wait else return
  }
}
