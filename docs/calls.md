# The calls
A *window* is the longest span that a counter can be asked about, in ticks. An *error* is relative, so 0.05 means 5%. A *reading* is what your clock says, in ticks.

| Call | What it does |
|-|-|
| `Counter(window, error)` | Makes a counter, and allocates all of its memory. It fails with a `SetupError` unless the window is at least 1 tick and the error is at least 0 and below 1. |
| `Counter.with_one_in(window, one_in)` | Makes a counter with an error of exactly 1 in `one_in`, [as a save gives it](power-cuts.md#which-saves-a-counter-accepts). |
| `tick(bee)` | Records one tick, and whether a bee passed in it. |
| `skip(ticks)` | Records any number of silent ticks at once. It fails with `BadSkip` if the number is negative, as when a clock was set back, and the counter is left as it was. |
| `estimate(span)` | Estimates the bees in the last `span` ticks. It fails with `BadSpan` unless the span is from 0 to the window. |
| `window()` | Returns the longest span. |
| `bytes_needed(window, error)` | Says how much a counter would allocate, apart from the 152 bytes of the `Counter` itself. |
| `save(edit buffer, reading)` | Writes a save at the buffer's start. If there's no room, it fails with `ShortBuffer`, which says how many bytes it needs, and writes nothing. |
| `restore(bytes, reading)` | Replaces all that the counter holds with a save, and counts the ticks since then as silent. The save may have [another window](power-cuts.md#which-saves-a-counter-accepts). If it's refused, the counter is left as it was. |
| `describe_save(bytes)` | Returns a save's `window`, `one_in` and `reading`, without a counter. It fails with `BadSave` if the bytes are unsound. |
| `save_size(window, error)` | Says how many bytes a save takes: 664 for a day at 5%, and always less than `bytes_needed`. |

A wrapper for another language can pass on any of these failures, as in `export fn saved_reading(bytes: [u8]) -> Int fails BadSave`.
