// A caller that comes to the scanner once a frame.
import ../keymatrix { Event, Grid, Scanner, Timing }
import ./runs { Keyboard, key, take_events }

const letter = key(5, 9)

// This is README.md's example.
fn events_of_frame(edit scanner: Scanner) -> List<Event> {
  var events = List<Event>()
  if scanner.poll() is some(event) { events.push(event) }
  while scanner.next_event() is some(event) { events.push(event) }
  events
}

type Caller = takes_one | polls_and_takes_all | scans_and_takes_all

// Strikes the letter just after a chord of six keys. Returns the events that the caller gets in
// frames of 16ms, each with the millisecond in which it came.
fn timeline(caller: Caller) -> List<(Int, Event)> {
  var board = Keyboard.full(Timing {}), heard = List<(Int, Event)>()
  for column in 0..6 { board.grid.hold(key(0, column), 10ms, 300ms) }
  board.grid.hold(letter, 40ms, 120ms)
  with Grid = edit board.grid {
    for frame in 0..26 {
      _ = Grid.pause_until(frame * 16ms)
      var events = List<Event>()
      match caller {
        :takes_one => if board.scanner.poll() is some(event) { events.push(event) }
        :polls_and_takes_all => events = events_of_frame(edit board.scanner)
        :scans_and_takes_all => {
          board.scanner.scan()
          events = take_events(edit board.scanner)
        }
      }

      for event in events { heard.push((Grid.now().ms(), event)) }
    }
  }

  heard
}

test "taking one event a frame loses a stroke that comes while a chord's presses are waiting" {
  presses = List.filled_by(6, column => (32 + 16 * column, Event.press(key(0, column))))
  releases = List.filled_by(6, column => (320 + 16 * column, Event.release(key(0, column))))
  expect timeline(:takes_one) == presses + releases
}

test "taking all the waiting events in each frame gets the chord and the stroke" {
  presses = List.filled_by(6, column => (32, Event.press(key(0, column))))
  releases = List.filled_by(6, column => (320, Event.release(key(0, column))))
  expect timeline(each(Caller.polls_and_takes_all, :scans_and_takes_all))
    == presses + [(64, :press(letter)), (144, :release(letter))] + releases
}
