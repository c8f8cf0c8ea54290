// Types on a simulated keypad whose contacts bounce, and prints what the scanner makes of it.
import keymatrix { Event, Grid, Key, Layout, Repeat, Scanner, Timing }
import ../simulated { SimulatedGrid }

const drawing = """
  x x x
  x x x
  . x .
  """

const labels = ["QWE", "ASD", " X "]
const end = 10s

fn label(key: Key) -> Char { Char(labels[key.row][key.column]) }

fn describe(event: Event) -> Text {
  match event {
    :press(key) => "press {label(key)}"
    :release(key) => "release {label(key)}"
    :repeat(key) => "repeat {label(key)}"
  }
}

fn describe_state(scanner: Scanner) -> Text? {
  if scanner.is_idle() { return "asleep" }
  var held_back = List<Text>()
  for row in 0..3 {
    for column in 0..3 {
      key = Key { row, column }
      if scanner.is_held_back(key) { held_back.push("{label(key)}") }
    }
  }

  if held_back.is_empty() { none } else { "holding back {held_back.join(" and ")}" }
}

fn print(text: Str) {
  Console.print("{Grid.now().ms().text().pad_start(5)} ms  {text}")
}

fn main() {
  layout = Layout.parse(drawing)
  var grid = SimulatedGrid.new(layout)

  // While Q, W and A are all held, S reads closed too, and there's no telling which of A and S is
  // real. Once W is let go, there is.
  grid.hold(Key { row: 0, column: 0 }, 10ms, 260ms, bounce: 3ms)
  grid.hold(Key { row: 0, column: 1 }, 50ms, 200ms, bounce: 3ms)
  grid.hold(Key { row: 1, column: 0 }, 100ms, 300ms, bounce: 3ms)

  // X wakes the scanner, and is held for long enough to repeat.
  grid.hold(Key { row: 2, column: 1 }, 5s, 5750ms, bounce: 3ms)
  grid.set_alarm(end)

  var scanner = Scanner.new(layout, Timing { repeat: Repeat { interval: 100ms } })
  var shown: Text? = none, shown_at = 0s
  with Grid = edit grid {
    while Grid.now() < end {
      if scanner.poll() is some(event) { print(describe(event)) }

      // The state flickers while a contact bounces, so it's shown at most once in 20 ms.
      state = describe_state(scanner)
      if state != shown and Grid.now() - shown_at >= 20ms {
        if state is some(text) { print("({text})") }
        (shown, shown_at) = (state, Grid.now())
      }
    }
  }

  Console.print("Asleep for {grid.time_asleep.ms()} of {end.ms()} ms, with {grid.reads} reads.")
}
