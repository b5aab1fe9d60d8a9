// Compares the server's state with a plain model, which keeps a whole copy of every version.
import sha256
import sim
import ./pages
import ./records { Edit }

const names = ["a", "a.b", "ab", "c"]
const contents = ["1 NS x", "1 NS longer", "2 NS x"]

// A zone as a secondary has it: a line "NAME RECORD" for each record.
type Lines = Set<Text>

// An open transfer, and the copy that its pages have been applied to so far.
type Progress {
  id: Text,
  first_needed: Int,  // This and the next are positions in `Model.versions`.
  target: Int,
  lines: Lines,
  names_seen: List<Text> = [],
  bytes_seen: Int = 0,
  expires: Moment,
}

type Model {
  first_serial: u32,
  retention: Retention,
  page_size: pages.PageSize,
  versions: List<Lines> = [Set()],
  open: List<Progress> = [],
  opened: Int = 0,
  oldest: Int = 0,
  now: Moment = Moment.epoch(),
}

fn size_of(lines: Lines) -> Int { lines.keys().sum(line => "+ {line}\n".size) }

fn checksum_of(lines: Lines) -> u64 {
  var sum: u64 = 0
  for line in lines {
    sum = sum +% (sha256.sha256(line).be64(0) else panic("a short digest"))
  }

  sum
}

fn Model.newest(self) -> Int { @versions.size - 1 }

fn Model.serial(self, position: Int) -> u32 { u32.wrap(Int(@first_serial) + position) }

// Adds each record that's missing, and removes each that's there.
fn Model.publish(edit self, edit state: State, flips: [Int]) {
  var lines = copy @versions[@newest()], edits = List<Edit>()
  for flip in flips {
    line = "{names[flip % names.size]} {contents[flip / names.size]}"
    sign = if lines.has(line) { "-" } else { "+" }
    if sign == "-" { lines.swap_remove(line) } else { lines.add(line) }
    edits.push(records.parse_edit("{sign} {line}") else panic("a bad edit"))
  }

  state.zone.publish(@serial(@newest()), edits)
  @versions.push(lines)
}

fn Model.begin(edit self, edit state: State, age: Int) {
  base = @newest() - age
  newest = @versions[@newest()]
  replica = plans.Replica { serial: @serial(base) }
  chosen = plans.choose(state.zone, replica, @retention)
  expect chosen.is_up_to_date() == (age == 0)
  if age == 0 or @open.size == 8 { return }

  is_difference = base >= 0
    and age <= @retention.serials
    and size_of(newest.difference(@versions[base])) + size_of(@versions[base].difference(newest))
      <= size_of(newest)
  @opened += 1
  (id, expires) = (@opened.zero_pad(4), @now + 10s)
  plan = state.open_transfer(access.secondary("ns1"), id, chosen, expires)
  expect (plan.base is not none) == is_difference
  @open.push(Progress {
    id,
    first_needed: if is_difference { base } else { @newest() },
    target: @newest(),
    lines: if is_difference { @versions[base] } else { Set() },
    expires,
  })
}

// Applies a page's record lines as a strict secondary would.
fn Progress.apply(edit self, lines: [Str], page_size: Int) {
  var page_names = List<Text>()
  for line in lines {
    record = line[2..]
    expect line.starts_with(if @lines.has(record) { "- " } else { "+ " })
    if @lines.has(record) { @lines.swap_remove(record) } else { @lines.add(record) }
    page_names.push(record.cut(' ').0)
  }

  page_names.dedup()
  for name in page_names {
    expect not @names_seen.has(name)
    @names_seen.push(name)
  }

  size = lines.sum(line => line.size + 1)
  expect size <= page_size or page_names.size == 1
  @bytes_seen += size
}

// Fetches the next page of an open transfer, and closes it after the last.
fn Model.fetch(edit self, edit state: State, index: Int) {
  edit progress = @open[index]
  owner = access.secondary("ns1")
  plan = state.transfers.plan(owner, progress.id)
  after = progress.names_seen.last().map(name => records.Name.of(name) else panic("a bad name"))
  reply = plan.page(state.zone, after, @page_size)
    .reply(progress.id, serials.serial_of(plan.target), after)
  lines = reply.lines()
  progress.apply(lines[1..lines.size - 1], @page_size)
  expect lines[0].starts_with(
    "PAGE {progress.id} {u32.wrap(Int(@first_serial) + progress.target)} "
  )
  if lines[0].ends_with(" more") {
    expect lines.size > 2
    return
  }

  // The copy is exact, and it took no more than the lines that differ.
  target = @versions[progress.target]
  start: Lines = if plan.base is none { Set() } else { @versions[progress.first_needed] }
  expect progress.lines == target
  expect progress.bytes_seen
    == size_of(target.difference(start)) + size_of(start.difference(target))
  expect (plan.checksum, plan.size) == (checksum_of(target), progress.bytes_seen)
  state.transfers.close(owner, progress.id)
  _ = @open.remove(index)
}

fn Model.pass_a_second(edit self, edit state: State) {
  @now += 1s
  while state.needs_tidying(@now, @retention) { state.tidy(@now, @retention) }

  now = @now
  @open.retain(progress => now < progress.expires)
  wanted = @open.map(progress => progress.first_needed) + [@newest() - @retention.serials]
  @oldest = max(@oldest, wanted.min() else panic("the window is always there"))
  expect serials.serial_of(state.zone.oldest) == @serial(@oldest)
  expect state.transfers.count() == @open.size
}

type Short = Int where 0 <= it <= 20

test "overlapping transfers, updates and trims agree with the model" (
  before_wrap: Short,
  kept: Short,
  page_size: Short,
) {
  var state = State {}
  var model = Model {
    first_serial: u32.wrap(-before_wrap),
    retention: Retention { serials: kept, bytes: 1 << 30 },
    page_size: 1 + 3 * page_size,
  }

  state.zone.begin_at(model.first_serial)
  for _ in 0..100 {
    match Sim.below(5) {
      0 | 1 => {
        flips = List.filled_by(Sim.below(5), _ => Sim.below(names.size * contents.size))
        model.publish(edit state, flips)
      }
      2 => model.begin(edit state, Sim.below(8))
      3 if not model.open.is_empty() => model.fetch(edit state, Sim.below(model.open.size))
      else => model.pass_a_second(edit state)
    }
  }

  while not model.open.is_empty() { model.fetch(edit state, 0) }
}

test "the store refuses to trim what an open transfer needs" {
  var before = State {}
  _ = before.open_transfer(
    access.secondary("ns1"),
    "id",
    plans.full_copy(before.zone),
    Moment.epoch(),
  )
  before.zone.publish(0, [])

  var after = copy before, tx = saved_state.fake_tx("", Moment.epoch())
  _ = after.zone.forget_oldest()
  saved_state.run_rules(before, after, edit tx)
  expect tx.broken_rule is not none
}
