// Compares the server's state with a plain model, which keeps a whole copy of every version.
import sha256
import sim
import ./pages
import ./records { Edit }

// Some names begin others, and each kind of character that a name may have is there.
const names = ["a", "a.b", "ab", "c", "a-b", "*.a", "_a", "0", "a.a", "a0", "a_", "z.z.z"]
const contents = ["1 NS x", "1 NS longer", "2 NS x", "1 NS X", "10 DS 1 2", "1 TXT - a  b"]

// A zone as a secondary has it: a line "NAME RECORD" for each record.
type Lines = Set<Text>

// An open transfer, and the copy that its pages have been applied to so far.
type Progress {
  id: Text,
  first_needed: Int,  // This and the next are positions in `Model.versions`.
  target: Int,
  lines: Lines,
  names_seen: List<Text> = [],
  bytes_seen: Int = 0,
  expires: Moment,
}

type Model {
  first_serial: u32,
  retention: Retention,
  page_size: pages.PageSize,
  name_count: Int,  // How many of `names` this run draws from. With few, changes often cancel out.
  versions: List<Lines> = [Set()],
  history_sizes: List<Int> = [0],  // How many bytes of history each version added.
  open: List<Progress> = [],
  opened: Int = 0,
  oldest: Int = 0,
  now: Moment = Moment.epoch(),
}

fn size_of(lines: Lines) -> Int { lines.keys().sum(line => "+ {line}\n".size) }

fn checksum_of(lines: Lines) -> u64 {
  var sum: u64 = 0
  for line in lines {
    sum = sum +% (sha256.sha256(line).be64(0) else panic("a short digest"))
  }

  sum
}

fn name_in(line: Str) -> Text { line.cut(' ').0 }

// The lines that only one of the two has.
fn changes(a: Lines, b: Lines) -> Lines { a.difference(b).union(b.difference(a)) }

fn names_in(lines: Lines) -> Set<Text> { Set.of(lines.map(line => name_in(line))) }

fn Model.newest(self) -> Int { @versions.size - 1 }

fn Model.serial(self, position: Int) -> u32 { u32.wrap(Int(@first_serial) + position) }

// The oldest version that a new difference may start at.
fn Model.oldest_retained(self) -> Int {
  var base = @newest()
  while base > 0
      and @newest() - base < @retention.serials
      and @history_sizes[base..].sum() <= @retention.bytes {
    base -= 1
  }

  base
}

// Usually a few lines, and now and then enough to make the full copy the smaller transfer.
fn Model.draw_lines(self) -> List<Text> {
  count = Sim.below(if Sim.below(8) == 0 { 40 } else { 5 })
  List.filled_by(count, _ => "{names[Sim.below(@name_count)]} {sim.one_of(contents)}")
}

// Adds each record that's missing, and removes each that's there.
fn Model.publish(edit self, edit state: State, flips: [Text]) {
  before = @versions[@newest()]
  var lines = copy before, edits = List<Edit>()
  for line in flips {
    sign = if lines.has(line) { "-" } else { "+" }
    if sign == "-" { lines.swap_remove(line) } else { lines.add(line) }
    edits.push(records.parse_edit("{sign} {line}") else panic("a bad edit"))
  }

  state.zone.publish(@serial(@newest()), edits)
  expect (state.zone.summary.size, state.zone.summary.checksum)
    == (size_of(lines), checksum_of(lines))

  // The history keeps all the records that each changed name had, and 70 bytes more.
  changed = names_in(changes(before, lines))
  kept = before.filter(line => changed.has(name_in(line)))
  @history_sizes.push(size_of(kept) + 70 * changed.size)
  @versions.push(lines)
}

// What a caller says of its copy's checksum.
type Check = omitted | right | of_newest | damaged

// A secondary calls with the serial from `age` versions ago, which may be one that never was.
fn Model.begin(edit self, edit state: State, age: Int, check: Check) {
  base = @newest() - age
  newest = @versions[@newest()]
  held: Lines = @versions.get(base) else Set()
  checksum: u64? = match check {
    :omitted => none
    :right => checksum_of(held)
    :of_newest => checksum_of(newest)
    :damaged => checksum_of(held) ^ (u64(1) << Sim.below(64))
  }

  is_difference = @oldest_retained() <= base <= @newest()
    and (checksum is none or checksum == checksum_of(held))
    and size_of(changes(held, newest)) <= size_of(newest)
  replica = plans.Replica { serial: @serial(base), checksum }
  chosen = plans.choose(state.zone, replica, @retention, batch_size: 1 + Sim.below(100))
  expect chosen == plans.choose(state.zone, replica, @retention)
  expect chosen.is_up_to_date() == (is_difference and age == 0)
  if chosen.is_up_to_date() or @open.size == 8 { return }

  @opened += 1
  (id, expires) = (@opened.zero_pad(4), @now + 10s)
  plan = state.open_transfer(access.secondary("ns1"), id, chosen, expires)
  expect (plan.base is not none) == is_difference
  @open.push(Progress {
    id,
    first_needed: if is_difference { base } else { @newest() },
    target: @newest(),
    lines: if is_difference { @versions[base] } else { Set() },
    expires,
  })
}

// Applies a page's record lines as a strict secondary would.
fn Progress.apply(edit self, lines: [Str], page_size: Int) {
  var page_names = List<Text>()
  for line in lines {
    record = line[2..]
    expect line.starts_with(if @lines.has(record) { "- " } else { "+ " })
    if @lines.has(record) { @lines.swap_remove(record) } else { @lines.add(record) }
    page_names.push(name_in(record))
  }

  page_names.dedup()
  for name in page_names {
    expect not @names_seen.has(name)
    @names_seen.push(name)
  }

  size = lines.sum(line => line.size + 1)
  expect size <= page_size or page_names.size == 1
  @bytes_seen += size
}

// Fetches the next page of an open transfer, and closes it after the last.
fn Model.fetch(edit self, edit state: State, index: Int) {
  edit progress = @open[index]
  owner = access.secondary("ns1")
  plan = state.transfers.plan(owner, progress.id)
  after = progress.names_seen.last().map(name => records.Name.of(name) else panic("a bad name"))
  reply = plan.page(state.zone, after, @page_size)
    .reply(progress.id, serials.serial_of(plan.target), after)
  lines = reply.lines()
  progress.apply(lines[1..lines.size - 1], @page_size)
  expect lines[0].starts_with(
    "PAGE {progress.id} {u32.wrap(Int(@first_serial) + progress.target)} "
  )
  if lines[0].ends_with(" more") {
    expect lines.size > 2
    return
  }

  // The copy is exact, and it took no more than the lines that differ.
  target = @versions[progress.target]
  start: Lines = if plan.base is none { Set() } else { @versions[progress.first_needed] }
  expect progress.lines == target
  expect progress.bytes_seen == size_of(changes(start, target))
  expect (plan.checksum, plan.size) == (checksum_of(target), progress.bytes_seen)
  state.transfers.close(owner, progress.id)
  _ = @open.remove(index)
}

fn Model.pass_a_second(edit self, edit state: State) {
  @now += 1s
  while state.needs_tidying(@now, @retention) { state.tidy(@now, @retention) }

  now = @now
  @open.retain(progress => now < progress.expires)
  wanted = @open.map(progress => progress.first_needed) + [@oldest_retained()]
  @oldest = max(@oldest, wanted.min() else panic("the window is always there"))
  expect serials.serial_of(state.zone.oldest) == @serial(@oldest)
  expect state.transfers.count() == @open.size
}

type Short = Int where 0 <= it <= 20
type NameCount = Int where 1 <= it <= 12

test "overlapping transfers, updates and trims agree with the model" (
  before_wrap: Short,
  kept: Short,
  kept_bytes: Short?,
  page_size: Short,
  name_count: NameCount,
) {
  var state = State {}
  var model = Model {
    first_serial: u32.wrap(-before_wrap),
    retention: Retention { serials: kept, bytes: kept_bytes.map(n => n * 80) else (1 << 30) },
    page_size: 1 + 5 * page_size,
    name_count,
  }

  state.zone.begin_at(model.first_serial)
  for _ in 0..100 {
    match Sim.below(5) {
      0 | 1 => model.publish(edit state, model.draw_lines())
      2 => model.begin(edit state, Sim.below(9) - 1, sim.one_of(Check.all))
      3 if not model.open.is_empty() => model.fetch(edit state, Sim.below(model.open.size))
      else => model.pass_a_second(edit state)
    }
  }

  while not model.open.is_empty() { model.fetch(edit state, 0) }
}

test "the store refuses to trim what an open transfer needs" {
  var before = State {}
  _ = before.open_transfer(
    access.secondary("ns1"),
    "id",
    plans.full_copy(before.zone),
    Moment.epoch(),
  )
  before.zone.publish(0, [])

  var after = copy before, tx = saved_state.fake_tx("", Moment.epoch())
  _ = after.zone.forget_oldest()
  saved_state.run_rules(before, after, edit tx)
  expect tx.broken_rule is not none
}
