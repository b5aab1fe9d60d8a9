// Compares the server's state with a plain model, which keeps a whole copy of every version.
import sha256
import sim
import ./records { Edit }

// Some names begin others, and each kind of character that a name may have is there.
const names = ["a", "a.b", "ab", "c", "a-b", "*.a", "_a", "0", "a.a", "a0", "a_", "z.z.z"]
const contents = ["1 NS x", "1 NS longer", "2 NS x", "1 NS X", "10 DS 1 2", "1 TXT - a  b"]

const secondaries = ["ns1", "ns10", "ns"]

// A zone as a secondary has it: a line "NAME RECORD" for each record.
type Lines = Set<Text>

// An open transfer, and the copy that its pages have been applied to so far.
type Progress {
  owner: Text,
  id: Text,
  first_needed: Int,  // This and the next are positions in `Model.versions`.
  target: Int,
  lines: Lines,
  names_due: List<Text>,  // All of the transfer's names, in order.
  names_seen: List<Text> = [],
  bytes_seen: Int = 0,
  expires: Moment,
}

// A plan that has been chosen on a snapshot, and whose transfer has yet to be opened.
type Choice { plan: Plan, base: Int?, target: Int }

// The open draft.
type Export {
  id: Text,
  lines: Lines = Set(),
  expires: Moment,
  is_being_released: Bool = false,
  serial: u32 = 0,  // What it's being released as.
}

type Model {
  has_jumps: Bool,
  retention: Retention,
  hold_bytes: Size,
  page_size: pages.PageSize,
  name_count: Int,  // How many of `names` this run draws from. With few, changes often cancel out.
  versions: List<Lines> = [Set()],
  serials: List<u32>,
  history_sizes: List<Int> = [0],  // How many bytes of history each version added.
  waiting: List<Choice> = [],
  open: List<Progress> = [],
  opened: Int = 0,
  draft: Export? = none,
  drafts_begun: Int = 0,
  oldest: Int = 0,
  now: Moment = Moment.epoch(),
}

fn size_of(lines: Lines) -> Int { lines.keys().sum(line => "+ {line}\n".size) }

fn checksum_of(lines: Lines) -> u64 {
  var sum: u64 = 0
  for line in lines {
    sum = sum +% (sha256.sha256(line).be64(0) else panic("a short digest"))
  }

  sum
}

fn name_in(line: Str) -> Text { line.cut(' ').0 }

// The lines that only one of the two has.
fn changes(a: Lines, b: Lines) -> Lines { a.difference(b).union(b.difference(a)) }

fn names_in(lines: Lines) -> Set<Text> { Set.of(lines.map(line => name_in(line))) }

fn Model.newest(self) -> Int { @versions.size - 1 }

fn Model.serial(self, position: Int) -> u32 { @serials[position] }

// With few places to land, a serial often comes round again, or lands on one that was skipped.
fn Model.draw_serial(self) -> u32? {
  if not @has_jumps or Sim.below(3) == 0 { return none }
  current = Int(@serial(@newest()))
  if Sim.below(8) == 0 { return u32.wrap(current + sim.one_of([1, 2, 2_147_483_647])) }
  quarter = 1 << 30
  u32.wrap((current / quarter + 1) * quarter + Sim.below(4))
}

fn Model.draw_serial_behind(self) -> u32 {
  u32.wrap(Int(@serial(@newest())) + sim.one_of([0, -1, 2_147_483_648]))
}

fn Model.history_since(self, position: Int) -> Int { @history_sizes[position + 1..].sum() }

// The oldest version that a new difference may start at.
fn Model.oldest_retained(self) -> Int {
  var base = @newest()
  while base > 0
      and @newest() - base < @retention.serials
      and @history_sizes[base..].sum() <= @retention.bytes {
    base -= 1
  }

  base
}

// Usually a few lines, and now and then enough to make the full copy the smaller transfer.
fn Model.draw_lines(self) -> List<Text> {
  count = Sim.below(if Sim.below(8) == 0 { 40 } else { 5 })
  List.filled_by(count, _ => "{names[Sim.below(@name_count)]} {sim.one_of(contents)}")
}

// Adds each record that's missing, and removes each that's there.
fn Model.publish(edit self, edit state: State, flips: [Text]) {
  var lines = copy @versions[@newest()], edits = List<Edit>()
  for line in flips {
    sign = if lines.has(line) { "-" } else { "+" }
    if sign == "-" { lines.swap_remove(line) } else { lines.add(line) }
    edits.push(records.edit_of("{sign} {line}"))
  }

  chosen = @draw_serial()
  state.zone.publish(@serial(@newest()), edits.map(change => change), chosen)
  @add_version(state, lines, chosen else (@serial(@newest()) +% 1))
}

fn Model.add_version(edit self, state: State, take lines: Lines, serial: u32) {
  expect state.zone.serial() == serial
  before = @versions[@newest()]
  expect (state.zone.summary.size, state.zone.summary.checksum)
    == (size_of(lines), checksum_of(lines))

  // The history keeps a summary, and each changed name with all the records that it had.
  changed = names_in(changes(before, lines))
  kept = before.filter(line => changed.has(name_in(line)))
  name_bytes = changed.keys().sum(name => 50 + 2 * name.size)
  record_bytes = kept.keys().sum(line => line.size - "{name_in(line)} ".size + 2)
  @history_sizes.push(45 + name_bytes + record_bytes)
  @versions.push(lines)
  @serials.push(serial)
  expect state.zone.summary.history_written == @history_since(0)
}

fn Model.draft_has_ended(self) -> Bool {
  draft = @draft else return true
  @now >= draft.expires and not draft.is_being_released
}

// Undoes some of a release that has failed. Returns true once there's nothing left of it.
fn Model.undo(edit self, edit state: State) -> Bool {
  if edit @draft is some(draft) { draft.is_being_released = false }
  state.zone.undo_next(1 + Sim.below(400))
  state.zone.next is :unstarted
}

// Begins a draft, which is usually given the zone's records with a few flipped, in any order.
fn Model.begin_draft(edit self, edit state: State) {
  @drafts_begun += 1
  draft = Export { id: "{@drafts_begun}", expires: @now + 4s }
  state.drafts.begin(draft.id, draft.expires)
  @draft = draft

  kept: Lines = if Sim.below(5) == 0 { Set() } else { @versions[@newest()] }
  var lines = changes(kept, Set.of(@draw_lines())).keys()
  while not lines.is_empty() {
    count = 1 + Sim.below(lines.size)
    @send_part(edit state, List.filled_by(count, _ => lines.swap_remove(Sim.below(lines.size))))
  }
}

fn Model.send_part(edit self, edit state: State, lines: [Text]) {
  edits = lines.map(line => records.edit_of("+ {line}"))
  part: List<read Edit> = edits.map(change => change)
  if @draft_has_ended() {
    expect state.drafts.add("{@drafts_begun}", 0, part, @now) fails Rejection.gone
    return
  }

  edit draft = @draft else panic("it hasn't ended")
  var extended = copy draft.lines
  if lines.find_where(line => not extended.add(line)) is some(index) {
    expect state.drafts.add(draft.id, draft.lines.size, part, @now) fails Rejection.exists(
      index + 1
    )
  } else {
    expect state.drafts.add(draft.id, draft.lines.size, part, @now) == extended.size
    draft.lines = extended
  }
}

// Takes one step of a release, so that anything else may come between its steps.
fn Model.release(edit self, edit state: State) {
  serial = @serial(@newest())
  if state.zone.next is :undoing and not @undo(edit state) { return }
  if @draft_has_ended() { return @begin_draft(edit state) }
  (chosen, behind) = (@draw_serial(), @draw_serial_behind())
  edit draft = @draft else panic("it hasn't ended")
  if not draft.is_being_released {
    checksum = checksum_of(draft.lines)
    expect state.start_release("other", serial +% 1, checksum ^ 1, @now) fails Rejection.stale(
      serial
    )
    expect state.start_release("other", serial, checksum ^ 1, @now, behind) fails Rejection.behind
    expect state.start_release("other", serial, checksum ^ 1, @now) fails Rejection.gone
    expect state.start_release(draft.id, serial, checksum ^ 1, @now) fails Rejection.mismatch
    draft.serial = chosen else (serial +% 1)
    expect state.start_release(draft.id, serial, checksum, @now, chosen) == draft.serial
    draft.is_being_released = true
  } else if not state.is_staged() {
    state.stage(1 + Sim.below(2_000))
  } else {
    released = copy draft
    state.finish_release(released.serial)
    @draft = none
    @add_version(state, released.lines, released.serial)
  }
}

// A publisher's request, or a step of a release. Now and then a release fails.
fn Model.serve_publisher(edit self, edit state: State) {
  if Sim.below(3) > 0 { return @release(edit state) }
  if @draft?.is_being_released == true and Sim.below(2) == 0 { return }
  if not @undo(edit state) { return }
  match Sim.below(8) {
    0 => @begin_draft(edit state)
    1 => {
      state.drafts.drop("{@drafts_begun}")
      @draft = none
    }
    2 | 3 => @send_part(edit state, @draw_lines())
    else => @publish(edit state, @draw_lines())
  }
}

// What a caller says of its copy's checksum.
type Check = omitted | right | of_newest | damaged

// Returns the version that a caller's copy is taken for, if what it says leaves no doubt.
fn Model.base_for(self, serial: u32, checksum: u64?) -> Int? {
  var base: Int? = none
  for position in 0..=@newest() {
    if @serial(position) != serial { continue }
    if (position == 0 or position < @oldest) and checksum is none { return none }
    if checksum is some(given) and given != checksum_of(@versions[position]) { continue }
    if base is some(earlier) and @versions[earlier] != @versions[position] { return none }
    base = position
  }

  base
}

// A secondary calls with the serial from `age` versions ago, which may be one that never was.
fn Model.choose(edit self, state: State, age: Int, check: Check) {
  position = @newest() - age
  nearest = position.clamp(0, @newest())
  miss = if @has_jumps and Sim.below(8) == 0 { 1 } else { 0 }
  serial = u32.wrap(Int(@serial(nearest)) + position - nearest - miss)
  newest = @versions[@newest()]
  held: Lines = @versions.get(position) else Set()
  checksum: u64? = match check {
    :omitted => none
    :right => checksum_of(held)
    :of_newest => checksum_of(newest)
    :damaged => checksum_of(held) ^ (u64(1) << Sim.below(64))
  }

  base = @base_for(serial, checksum)
  is_difference = base is some(since)
    and since >= @oldest_retained()
    and size_of(changes(@versions[since], newest)) <= size_of(newest)
  replica = plans.Replica { serial, checksum }
  if @newest() == 0 {
    expect plans.choose(state.zone, replica, @retention) fails Rejection.unready
    expect plans.choose(state.zone, none, @retention) fails Rejection.unready
    return
  }

  chosen = plans.choose(state.zone, replica, @retention, batch_size: 1 + Sim.below(100))
  expect chosen == plans.choose(state.zone, replica, @retention)
  expect chosen.is_up_to_date() == (is_difference and base == @newest())

  // A caller that tells the truth is never taken to have another copy.
  if chosen.base is some(since)
      and @serials.get(position) == serial
      and check is :omitted | :right {
    expect @versions[since - Int(@serial(0))] == held
  }

  // Nobody was sent the empty zone, so a caller with its serial may have any records.
  expect chosen.base is none or serial != @serial(0) or checksum is not none

  if chosen.is_up_to_date() { return }
  @waiting.push(Choice {
    plan: chosen,
    base: if is_difference { base } else { none },
    target: @newest(),
  })
}

// The names that a transfer sends: by name in a full copy, and else by when each first changed.
fn Model.names_due(self, base: Int?, target: Int) -> List<Text> {
  since = base else return names_in(@versions[target]).keys().sorted()
  differing = names_in(changes(@versions[since], @versions[target]))
  var due = List<Text>()
  for version in since..target {
    for name in names_in(changes(@versions[version], @versions[version + 1])).keys().sorted() {
      if differing.has(name) { _ = due.push_unique(name) }
    }
  }

  due
}

// Opens the transfer for a choice, which updates and trims may have overtaken.
fn Model.open_transfer(edit self, edit state: State, owner: Str) {
  choice = @waiting.remove(Sim.below(@waiting.size))
  is_held = (choice.base else choice.target) >= @oldest
  base: Int? = if is_held { choice.base } else { none }
  target = if is_held { choice.target } else { @newest() }

  @opened += 1
  (id, expires) = (@opened.zero_pad(4), @now + 10s)
  plan = state.open_transfer(access.secondary(owner), id, choice.plan, expires)
  expect (plan.base is none) == (base is none)
  if @open.count(progress => progress.owner == owner) == 8 {
    evicted =
      @open.remove(@open.find_where(progress => progress.owner == owner) else panic("it has 8"))
    expect state.transfers.plan(access.secondary(owner), evicted.id) fails Rejection.gone
  }

  @open.push(Progress {
    owner,
    id,
    first_needed: base else target,
    target,
    lines: if base is some(since) { @versions[since] } else { Set() },
    names_due: @names_due(base, target),
    expires,
  })
}

// Applies a page's record lines as a strict secondary would.
fn Progress.apply(edit self, lines: [Str], page_size: Int) {
  for i in 1..lines.size {
    is_same_name = name_in(lines[i - 1][2..]) == name_in(lines[i][2..])
    expect not (is_same_name and lines[i - 1].starts_with("+") and lines[i].starts_with("-"))
  }

  var page_names = List<Text>()
  for line in lines {
    record = line[2..]
    expect line.starts_with(if @lines.has(record) { "- " } else { "+ " })
    if @lines.has(record) { @lines.swap_remove(record) } else { @lines.add(record) }
    page_names.push(name_in(record))
  }

  page_names.dedup()
  for name in page_names {
    expect not @names_seen.has(name)
    @names_seen.push(name)
  }

  expect @names_seen == @names_due.first_items(@names_seen.size)

  size = lines.sum(line => line.size + 1)
  expect size <= page_size or page_names.size == 1
  @bytes_seen += size
}

// Fetches the next page of an open transfer, and closes it after the last.
fn Model.fetch(edit self, edit state: State, index: Int) {
  serial = @serial(@open[index].target)
  edit progress = @open[index]
  owner = access.secondary(progress.owner)
  stranger = access.secondary(sim.one_of(secondaries.filter(name => name != progress.owner)))
  expect state.page(stranger, progress.id, none, @page_size) fails Rejection.gone
  state.transfers.close(stranger, progress.id)

  plan = state.transfers.plan(owner, progress.id)
  after = progress.names_seen.last().map(name => Name.of(name) else panic("a bad name"))
  reply = state.page(owner, progress.id, after, @page_size)
  lines = reply.lines()
  progress.apply(lines[1..lines.size - 1], @page_size)
  expect lines[0].starts_with("PAGE {progress.id} {serial} ")
  if lines[0].ends_with(" more") {
    expect lines.size > 2
    return
  }

  // The copy is exact, and it took no more than the lines that differ.
  target = @versions[progress.target]
  start: Lines = if plan.base is none { Set() } else { @versions[progress.first_needed] }
  expect progress.lines == target
  expect progress.bytes_seen == size_of(changes(start, target))
  expect (plan.checksum, plan.size) == (checksum_of(target), progress.bytes_seen)
  state.transfers.close(owner, progress.id)
  _ = @open.remove(index)
}

fn Model.pass_a_second(edit self, edit state: State) {
  @now += 1s
  while state.needs_tidying(@now, @retention, @hold_bytes) {
    state.tidy(@now, @retention, @hold_bytes, sim.one_of([1, 3, rows_per_trim]))
  }

  // Whatever secondaries do, the operator's two limits bound the history.
  expect @history_since(state.zone.oldest - Int(@serial(0))) <= @retention.bytes + @hold_bytes

  @open = @open.filter(progress => {
    @now < progress.expires and @history_since(progress.target) <= @hold_bytes
  })

  if @draft_has_ended() { @draft = none }
  expect state.drafts.open?.id == @draft?.id and not state.drafts.has_ended_rows()

  wanted = @open.map(progress => progress.first_needed) + [@oldest_retained()]
  @oldest = max(@oldest, wanted.min() else panic("the window is always there"))
  expect state.zone.serial_at(state.zone.oldest) == @serial(@oldest)
  expect state.transfers.count() == @open.size
}

// Sends an update that goes wrong on its last line, or whose serials are wrong.
fn Model.publish_in_vain(self, edit state: State) {
  line = "{names[Sim.below(@name_count)]} {sim.one_of(contents)}"
  is_there = @versions[@newest()].has(line)
  flip = records.edit_of("{if is_there { "-" } else { "+" }} {line}")
  serial = @serial(@newest())
  other = u32.wrap(Int(serial) + sim.one_of([1, -1]))
  expect state.zone.publish(other, [flip]) fails Rejection.stale(_)
  expect state.zone.publish(serial, [flip, flip], @draw_serial_behind()) fails Rejection.behind
  if is_there {
    expect state.zone.publish(serial, [flip, flip]) fails Rejection.missing(2)
  } else {
    expect state.zone.publish(serial, [flip, flip]) fails Rejection.exists(2)
  }
}

type Short = Int where 0 <= it <= 20
type NameCount = Int where 1 <= it <= 12

test "overlapping transfers, updates, releases and trims agree with the model" (
  before_wrap: Short,
  kept: Short,
  kept_bytes: Short?,
  held_bytes: Short?,
  page_size: Short,
  name_count: NameCount,
  has_drafts: Bool,
  has_jumps: Bool,
) {
  var state = State {}
  var model = Model {
    has_jumps,
    serials: [u32.wrap(-before_wrap)],
    retention: Retention { serials: kept, bytes: kept_bytes.map(n => n * 80) else (1 << 30) },
    hold_bytes: held_bytes.map(n => n * 135) else (1 << 30),
    page_size: 1 + 5 * page_size,
    name_count,
  }

  state.zone.begin_at(model.serial(0))
  for _ in 0..if has_drafts { 240 } else { 120 } {
    match Sim.below(13) {
      0..=4 if has_drafts => model.serve_publisher(edit state)
      0..=3 => model.publish(edit state, model.draw_lines())
      4 => model.publish_in_vain(edit state)
      5 | 6 => {
        // Now and then a secondary keeps on calling, and runs out of transfers.
        (age, owner) = (Sim.below(9) - 1, sim.one_of(secondaries))
        for _ in 0..if Sim.below(10) == 0 { 7 } else { 1 } {
          model.choose(state, age, sim.one_of(Check.all))
          if not model.waiting.is_empty() and Sim.below(4) > 0 {
            model.open_transfer(edit state, owner)
          }
        }
      }
      7 if not model.waiting.is_empty() => model.open_transfer(edit state, sim.one_of(secondaries))
      8..=10 if not model.open.is_empty() => model.fetch(edit state, Sim.below(model.open.size))
      else => model.pass_a_second(edit state)
    }
  }

  while not model.open.is_empty() { model.fetch(edit state, 0) }
}

test "a transfer that an older build opened on a new folder waits for the first update" {
  var state = State {}
  state.zone.begin_at(7)
  owner = access.secondary("ns1")
  _ = state.open_transfer(owner, "id", plans.full_copy(state.zone), Moment.epoch())
  expect state.page(owner, "id", none, 99) fails Rejection.unready
  expect state.page(owner, "other", none, 99) fails Rejection.gone

  state.zone.publish(7, [])
  expect state.page(owner, "id", none, 99).starts_with("PAGE id 7 . 0 last\n")
}

test "the store refuses to trim what an open transfer needs" {
  var before = State {}
  before.zone.begin_at(0)
  _ = before.open_transfer(
    access.secondary("ns1"),
    "id",
    plans.full_copy(before.zone),
    Moment.epoch(),
  )
  before.zone.publish(0, [])

  var after = copy before, tx = saved_state.fake_tx("", Moment.epoch())
  _ = after.zone.trim_oldest()
  saved_state.run_rules(before, after, edit tx)
  expect tx.broken_rule is not none
}

test "a version with more history than one change may free is freed over several" {
  var state = State {}
  zone.update(edit state.zone, List.filled_by(13_000, i => "+ n{i} 1 NS x"))

  (now, nothing) = (Moment.epoch(), Retention { serials: 0, bytes: 0 })
  for _ in 0..3 {
    expect state.needs_tidying(now, nothing, 0)
    state.tidy(now, nothing, 0)
    expect state.zone.oldest == 1
  }

  expect not state.needs_tidying(now, nothing, 0)
  expect state.zone.full_page(1, none, pages.max_page_size).entries.size == 13_000
}
