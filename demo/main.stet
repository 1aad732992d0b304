// Counts two days of invented traffic, with a swarm on the second, and prints the estimates beside
// the true counts.
import beehive { Counter, bytes_needed }
import unicode
import ./traffic { day, hour, minute }

const error = 0.05

fn main() {
  var counter = Counter(window: day, error: error)
  Console.print(
    "A day within 5% takes {bytes_needed(day, error)} bytes. Every bit would take {day / 8}."
  )
  Console.print("True counts are in brackets.\n")

  bits = traffic.invent(days: 2, seed: 1)
  var rows: List<List<Text>> = [["hour", "last minute", "last hour", "last day"]]
  for at, bee in bits {
    counter.tick(bee)
    ticks = at + 1
    if ticks % (4 * hour) != 0 { continue }

    var row: List<Text> = ["{ticks / hour}"]
    for span in [minute, hour, day] {
      exact = bits[..ticks].last_items(span).count(passed => passed)
      row.push("{counter.estimate(span)} ({exact})")
    }

    rows.push(row)
  }

  Console.print(unicode.format_table(rows, [:right, :right, :right, :right]).trim_end())
}
