// The latest events. Each watcher keeps its own position in them, so a slow one delays nobody.
import shared_state { Queue, Visitor }
import ./event { Event }
import ./refusal { Refusal }

const max_entries = 4096

pub data Entry { time: Int, event: Event }

pub type Journal { entries: Queue<Entry> = Queue(), forgotten: Int = 0 }

pub fn Journal.new() -> Journal { Journal {} }

pub fn Journal.visit(edit self, edit visitor: Visitor) { @entries.visit(edit visitor) }

// The position that the next entry will have.
pub fn Journal.end(self) -> Int { @forgotten + @entries.size() }

pub fn Journal.record(edit self, take entry: Entry) {
  @entries.push_back(entry)
  if @entries.size() > max_entries {
    _ = @entries.pop_front()
    @forgotten += 1
  }
}

// Fails if any of them has been forgotten, so that nobody misses a warning without knowing.
pub fn Journal.entries_from(self, position: Int) -> List<Entry> {
  if position < @forgotten { fail Refusal.fell_behind }
  var found = List<Entry>()
  for index in position - @forgotten..@entries.size() {
    found.push(@entries.get(index) else panic("the index is below the size"))
  }

  found
}

test "a reader gets every entry, or is told that it fell behind" {
  var journal = Journal()
  for time in 0..=max_entries { journal.record(Entry { time, event: :transferred(:mains) }) }

  expect journal.entries_from(0) fails :fell_behind
  expect journal.entries_from(1).map(entry => entry.time) == List.filled_by(max_entries, i => i + 1)
  expect journal.entries_from(journal.end()).is_empty()
}
