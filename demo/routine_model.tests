// Compares power_cut.stet's routine with a model that remembers the last save.
import beehive { BadSave, Counter, describe_save }
import ../tests/helpers { blank_pages, every_estimate, is_silent, save_of }
import ./power_cut { Flash, NotStarted }

// A device's life. Its windows and errors are few, so that it accepts some saves and refuses
// others.
type Step =
  | count(u8)
  | set_back(Lag)
  | save
  | cut_save(Cut)
  | damage
  | start_empty
  | start_up(Lag)
  | restart(Settings, Lag)

type Lag = Int where -50 <= it <= 50  // How far behind the clock is.

// The power fails after this many bytes. A page may be erased before it's written.
data Cut { bytes: Written, is_erased: Bool }
type Written = Int where 0 <= it <= 400

table Settings | window: Int | error: F64 {
  usual        | 200         | 0.1
  longer       | 230         | 0.1
  shorter      | 60          | 0.1
  finer        | 200         | 0.05
}

// The model knows which save was the last, so it never compares readings. `unlost` has the last
// save that was finished, and those that were cut off since. `earlier` is what it had before that.
data Life {
  flash: Flash,
  counter: Counter,
  clock: Int = 0,
  last: List<u8>? = none,
  unlost: List<List<u8>?> = [none],
  earlier: List<List<u8>?> = [],
  is_refused: Bool = false,
}

fn Life.start_up(edit self, reading: Int) {
  var expected = copy @counter, refusal: Text? = none, given: Text? = none
  if @last is some(last) {
    expected.restore(last, reading) catch e { refusal = "{e}" }
  } else {
    expected.skip(expected.window())
  }

  pages = @flash.pages
  @flash.start_up(edit @counter, reading) catch e { given = "{e}" }
  expect given == refusal and @flash.pages == pages
  expect every_estimate(@counter) == every_estimate(expected)
  @is_refused = refusal is not none
}

fn Life.start_empty(edit self) {
  pages = @flash.pages
  @flash.start_empty(edit @counter)
  expect is_silent(@counter) and @flash.pages == pages
  @is_refused = false
}

fn Life.save(edit self) {
  pages = @flash.pages
  var is_written = true
  @flash.save(@counter, @clock) catch NotStarted(_) { is_written = false }
  expect is_written == not @is_refused
  if not is_written {
    expect @flash.pages == pages
    return
  }

  @last = save_of(@counter, @clock)
  @earlier = replace(edit @unlost, [@last])
}

// Undoes the end of a save. If that wrote to both pages, the last save's was the second.
fn Life.cut_save(edit self, cut: Cut) {
  if @is_refused { return }
  before = copy @flash
  @flash.save(@counter, @clock)
  bytes = save_of(@counter, @clock)
  first = if before.last_page() == 0 { 1 } else { 0 }
  var pages = copy before.pages, left: Int = cut.bytes
  for page in [first, 1 - first] {
    if left < 0 or @flash.pages[page] == pages[page] { continue }
    if cut.is_erased { pages[page].fill(255) }
    for at, byte in bytes.first_items(left) { pages[page][at] = byte }
    left -= bytes.size
  }

  @flash = Flash { pages }
  @unlost.push(bytes)
  @last = @flash.last_page().map(page => save_in(pages[page]))
  expect @unlost.has(@last)
  @start_up(@clock)
}

// Spoils the last save's page, so that the other is the one to go by.
fn Life.damage(edit self) {
  page = @flash.last_page() else return
  @flash.pages[page][48] ^= 1
  other = @flash.pages[1 - page]
  @last = save_in(other) catch BadSave(_) { none }
  for save in @earlier + [none] { @unlost.push_unique(save) }
  expect @unlost.has(@last)
}

fn save_in(page: [u8]) -> List<u8> {
  info = describe_save(page)
  copy page[..save_of(Counter.with_one_in(info.window, info.one_in), 0).size]
}

fn Life.step(edit self, step: Step) {
  match step {
    :count(ticks) => {
      for tick in 0..ticks { @counter.tick(tick % 3 == 0) }
      @clock += ticks
    }
    :set_back(lag) => @clock -= lag
    :save => @save()
    :cut_save(cut) => @cut_save(cut)
    :damage => @damage()
    :start_empty => @start_empty()
    :start_up(lag) => @start_up(@clock - lag)
    :restart(settings, lag) => {
      @flash = Flash { pages: @flash.pages }
      @counter = Counter(settings.window, settings.error)
      @start_up(@clock - lag)
    }
  }
}

fn expect_life(steps: [Step]) {
  var life = Life { flash: Flash { pages: blank_pages() }, counter: Counter(200, 0.1) }
  life.step(:restart(:usual, 0))
  life.step(:save)
  for step in steps { life.step(step) }
  life.start_up(life.clock)
}

test "start-up takes or refuses the last save, and a cut loses no other" (steps: List<Step>) {
  expect_life(steps)
}

// The first cut changes the older page's 1 in k, and the second changes it back.
test "a cut may mend the older page, after the last one was damaged" {
  cut = Step.cut_save(Cut { bytes: 5, is_erased: false })
  expect_life([
    :count(1),
    :save,
    :restart(:finer, 0),
    :start_empty,
    cut,
    :damage,
    :restart(:usual, 0),
    cut,
  ])
}

test "a cut can't bring back an old save in place of one made when no page was sound" {
  cut = Step.cut_save(Cut { bytes: 9, is_erased: false })
  spoil_both: List<Step> = [
    :restart(:shorter, 0),
    :save,
    :restart(:longer, 0),
    :start_empty,
    cut,
    :damage,
  ]
  expect_life(spoil_both + [:set_back(1), :restart(:shorter, 0), :save, cut])
}
