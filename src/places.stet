// Keeps room for new clients. A watcher that has closed its sending side may be listening or may
// have gone, and only a write can tell which, so it holds its place only while that can be spared.
must only panic explicitly  // A panic in the roster would end the server.

import tasks

const max_half_closed = 1000
const displaced = tasks.Notify.new()

pub shared port Places = Roster { arrive, half_close, is_kept, leave }

pub type Roster {
  room: Size,  // The half-closed give way once there are more connections than this.
  last_id: Int = 0,
  talkers: Set<Int> = Set(),
  half_closed: List<Int> = [],  // Oldest first.
}

// A displaced watcher takes a moment to leave, so a quarter is kept for those who come meanwhile.
pub fn Roster.new(max_connections: Size) -> Roster {
  Roster { room: max_connections - max_connections / 4 }
}

// Each connection holds one, from its start to its end.
pub unique type Place { id: Int } cleanup Places.leave(id)

fn Roster.arrive(edit self) -> Place {
  @last_id += 1
  @talkers.add(@last_id)
  @make_room()
  Place { id: @last_id }
}

fn Roster.half_close(edit self, id: Int) {
  @talkers.swap_remove(id)
  @half_closed.push(id)
  @make_room()
}

fn Roster.is_kept(self, id: Int) -> Bool { @half_closed.has(id) }

fn Roster.leave(edit self, id: Int) {
  @talkers.swap_remove(id)
  @half_closed.retain(other => other != id)
}

fn Roster.make_room(edit self) {
  while @half_closed.size > max(min(@room - @talkers.size, max_half_closed), 0) {
    displaced.derive(@half_closed.remove(0)).wake_all()
  }
}

// Runs `work` for a half-closed watcher. If its place is needed, cancels that and returns true.
pub fn Place.hold_while_spare<E>(self, work: fn() fails E) -> Bool fails E {
  id = @id
  Places.half_close(id)
  tasks.cancel_when(work, () => {
    _ = displaced.derive(id).wait_until(forever, () => not Places.is_kept(id))
  })

  not Places.is_kept(id)
}
