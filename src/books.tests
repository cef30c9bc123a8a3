// Compares the server with a plain model of the books. The model keeps each load's latest weights
// and a running total for each week, where the server sums lines.
import server/scenarios { TestClient, start }
import ./main { People, with_plant }
import ./replies { download, fields_of_each, openings }
import ./requests {
  add_material, adjust, approval, close_week, correct, deduct, move, put_opening, rejection, revise,
  weigh,
}

// Today is the last of these, so its week can't close, and its Sunday hasn't come.
const mondays: [Str] = ["2027-02-08", "2027-02-15", "2027-02-22", "2027-03-01"]
const sundays: [Str] = ["2027-02-14", "2027-02-21", "2027-02-28", "2027-03-07"]
const this_week = 3

type Stuff = pet | steel
type WeekNumber = Int where 0 <= it <= 3
type Weight = Int where 0 <= it <= 100
type Tare = Int where 0 <= it <= 30
type Miscount = Int where -60 <= it <= 60
type Choice = Int where 0 <= it <= 11
type LeastKg = Int where 0 <= it <= 10
type Share = Int where 0 <= it <= 100

// Chooses a load or a deduction, and which of its lines to name it by.
data Pick { item: Choice, line: Choice }
data When { week: WeekNumber, is_sunday: Bool }

type Action =
  | weigh_in(Stuff, When, Weight, Tare)
  | weigh_out(Stuff, When, Bool, Weight, Tare)
  | correct_load(Pick, Weight, Tare)
  | move_load(Pick, Stuff)
  | deduct_from(Pick, Tare)
  | correct_cut(Pick, Weight)
  | close(Stuff, WeekNumber, Miscount)
  | set_opening(Stuff, WeekNumber, Weight, Bool)
  | restart(LeastKg, Share)
  | propose(Stuff, WeekNumber, Bool, Weight, Bool?)
  | decide(Pick, Bool)

type Actions = List<Action> where it.size <= 28

// `ids` has the original's id, and then its corrections'. A move ends one load and begins another.
data Load {
  ids: List<Int>,
  stuff: Stuff,
  kind: Text,
  week: Int,
  day: Text,
  net: Int = 0,
  tare: Int = 0,
  is_moved: Bool = false,
}

data Cut { ids: List<Int>, load: Int, kg: Int }

data WriteOff { id: Int, stuff: Stuff, week: Int, kind: Text, kg: Int, status: Text = "pending" }

// `stocks` has the opening stock, and then the count that each week closed with.
data Book { first_week: Int, stocks: List<Int> }

fn Book.open_week(self) -> Int { @first_week + @stocks.size - 1 }

const ticket_fields = "id material week counted_kg corrects day "
  + "kind gross_kg tare_kg net_kg moved_to moved_from continues"

const deduction_fields = "id material week counted_kg corrects ticket_id kg"

const adjustment_fields = "id material week kind kg status recorded_by decided_by rejection_reason"

fn WriteOff.cells(self) -> List<Text> {
  decider = if @status == "pending" { "" } else { "meg" }
  why = if @status == "rejected" { "counted already" } else { "" }
  ["{@id}", @stuff.name, mondays[@week], @kind, "{@kg}", @status, "gus", decider, why]
}

// A row that `report` has to show, with a cell for each of that report's fields.
data Line { report: Text, stuff: Stuff, week: Int, cells: List<Text> }

data Model {
  books: List<Book> = [
    Book { first_week: 1, stocks: [500] },
    Book { first_week: 0, stocks: [300] },
  ],
  openings: List<List<Text>> = [["2027-02-15 500 null meg"], ["2027-02-08 300 null meg"]],
  loads: List<Load> = [],
  cuts: List<Cut> = [],
  write_offs: List<WriteOff> = [],
  totals: Map<(Stuff, Int, Text), Int> = Map(),
  lines: List<Line> = [],
  least_kg: Int = 50,
  per_mille: Int = 0,
  closed_under: Map<(Stuff, Int), Int> = Map(),
}

fn Model.book(self, stuff: Stuff) -> Book { @books[Int(stuff)] }

fn Model.total(self, stuff: Stuff, number: Int, kind: Str) -> Int {
  @totals.get((stuff, number, copy kind)) else 0
}

// How much the stock should have grown in that week.
fn Model.gain(self, stuff: Stuff, number: Int) -> Int {
  ["inbound", "gain"].sum(kind => @total(stuff, number, kind))
    - ["deducted", "bale", "residue", "loss"].sum(kind => @total(stuff, number, kind))
}

fn Model.tolerance(self, stuff: Stuff, number: Int) -> Int {
  if @closed_under.get((stuff, number)) is some(kept) { return kept }
  accepted = @total(stuff, number, "inbound") - @total(stuff, number, "deducted")
  var kg = @least_kg
  while (kg + 1) * 1_000 <= accepted * @per_mille { kg += 1 }
  kg
}

// Counts a line about `load`, in the load's week or else the first open one. `ids` end with the
// line's own, and `rest` are its cells after `corrects`.
fn Model.count(edit self, load: Load, kind: Str, kg: Int, ids: [Int], rest: [Text]) {
  (stuff, week) = (load.stuff, max(load.week, @book(load.stuff).open_week()))
  @totals.get_or_insert((stuff, week, copy kind), 0) += kg

  corrects = if ids.size > 1 { "{ids[0]}" } else { "" }
  cells: List<Text> = [cell(ids.last()), stuff.name, mondays[week], "{kg}", corrects]
  report = if kind == "deducted" { "deductions" } else { "tickets" }
  @lines.push(Line { report, stuff, week, cells: cells + rest })
}

const unmoved: [Text] = ["", "", ""]

// `trail` has the line's last three cells.
fn Model.count_weighing(
  edit self,
  at: Int,
  id: Int,
  gross: Int,
  tare: Int,
  trail: [Text] = unmoved,
) {
  @loads[at].ids.push(id)
  load = copy @loads[at]
  rest: List<Text> = [load.day, load.kind, "{gross}", "{tare}", "{gross - tare}"]
  @count(load, load.kind, gross - tare - load.net, load.ids, rest + trail)
  @loads[at].net = gross - tare
  @loads[at].tare = tare
}

fn Model.count_cut(edit self, at: Int, id: Int, kg: Int) {
  @cuts[at].ids.push(id)
  cut = copy @cuts[at]
  load = copy @loads[cut.load]
  @count(load, "deducted", kg - cut.kg, cut.ids, ["{load.ids[0]}", "{kg}"])
  @cuts[at].kg = kg
}

fn Model.cut_from(self, load: Int) -> Int {
  @cuts.filter(cut => cut.load == load).sum(cut => cut.kg)
}

fn Pick.id_in(self, ids: [Int]) -> Int { ids[@line % ids.size] }

// ## Actions

fn Model.weigh(
  edit self,
  people: People,
  stuff: Stuff,
  when: When,
  kind: Str,
  gross: Int,
  tare: Int,
) {
  day = if when.is_sunday { sundays[when.week] } else { mondays[when.week] }
  reply = weigh(people.operator, kind, gross, tare, day, stuff.name)
  book = @book(stuff)
  expect reply.status() == match () {
    _ if when.week == this_week and when.is_sunday => 422
    _ if when.week < book.first_week => 409
    _ if tare > gross => 422
    _ if when.week < book.open_week() => 409
    else => 201
  }

  if reply.status() != 201 { return }
  @loads.push(Load { ids: [], stuff, kind, week: when.week, day })
  @count_weighing(@loads.size - 1, reply.int_at("id"), gross, tare)
}

fn Model.correct_load(edit self, people: People, pick: Pick, gross: Int, tare: Int) {
  at = pick.item % @loads.size
  load = copy @loads[at]
  reply = correct(people.operator, pick.id_in(load.ids), gross, tare)
  expect reply.status() == match () {
    _ if load.is_moved => 409
    _ if tare > gross => 422
    _ if gross - tare < @cut_from(at) => 409
    else => 201
  }

  if reply.status() == 201 { @count_weighing(at, reply.int_at("id"), gross, tare) }
}

fn Model.move_load(edit self, people: People, pick: Pick, to: Stuff) {
  at = pick.item % @loads.size
  load = copy @loads[at]
  reply = move(people.operator, pick.id_in(load.ids), to.name)
  expect reply.status() == match () {
    _ if load.is_moved => 409
    _ if to == load.stuff => 422
    _ if load.week < @book(to).first_week or @cut_from(at) > 0 => 409
    else => 201
  }

  if reply.status() != 201 { return }
  history = people.auditor.get("/tickets/{load.ids[0]}")
  (left, came) = (history.int_at("corrections.{load.ids.size - 1}.id"), reply.int_at("id"))
  @loads[at].is_moved = true
  @count_weighing(at, left, 0, 0, [to.name, "", ""])
  @loads.push(Load { ids: [], stuff: to, kind: load.kind, week: load.week, day: load.day })
  trail: List<Text> = ["", load.stuff.name, "{load.ids[0]}"]
  @count_weighing(@loads.size - 1, came, load.net + load.tare, load.tare, trail)

  // Either line may come first.
  if came < left { @lines.swap(@lines.size - 2, @lines.size - 1) }
}

fn Model.deduct_from(edit self, people: People, pick: Pick, kg: Int) {
  at = pick.item % @loads.size
  load = copy @loads[at]
  reply = deduct(people.grader, pick.id_in(load.ids), kg)
  fits = not load.is_moved and @cut_from(at) + kg <= load.net
  expect reply.status() == if load.kind != "inbound" { 422 } else if fits { 201 } else { 409 }
  if reply.status() != 201 { return }
  @cuts.push(Cut { ids: [], load: at, kg: 0 })
  @count_cut(@cuts.size - 1, reply.int_at("id"), kg)
}

fn Model.correct_cut(edit self, people: People, pick: Pick, kg: Int) {
  at = pick.item % @cuts.size
  cut = copy @cuts[at]
  load = copy @loads[cut.load]
  reply = revise(people.grader, pick.id_in(cut.ids), kg)
  fits = not load.is_moved and @cut_from(cut.load) - cut.kg + kg <= load.net
  expect reply.status() == if fits { 201 } else { 409 }
  if reply.status() == 201 { @count_cut(at, reply.int_at("id"), kg) }
}

// With a verdict, it's decided at once, so that pending ones don't hold up most closings.
fn Model.propose(
  edit self,
  people: People,
  stuff: Stuff,
  number: Int,
  kind: Str,
  kg: Int,
  approves: Bool?,
) {
  reply = adjust(people.grader, kind, kg, mondays[number], stuff.name)
  expect reply.status()
    == if kg == 0 { 400 } else if number < @book(stuff).open_week() { 409 } else { 201 }
  if reply.status() != 201 { return }
  @write_offs.push(WriteOff { id: reply.int_at("id"), stuff, week: number, kind, kg })
  if approves is some(verdict) { @decide(people, @write_offs.size - 1, verdict) }
}

fn Model.decide(edit self, people: People, at: Int, approves: Bool) {
  (meg, named) = (people.manager, copy @write_offs[at])
  reply = if approves { approval(meg, named.id) } else { rejection(meg, named.id) }
  expect reply.status() == if named.status == "pending" { 200 } else { 409 }
  if reply.status() != 200 { return }
  @write_offs[at].status = if approves { "approved" } else { "rejected" }
  if approves {
    @totals.get_or_insert((named.stuff, named.week, named.kind), 0) += named.kg
  }
}

// A miscount of 50 stands for one that's just at the week's tolerance.
fn Model.close(edit self, people: People, stuff: Stuff, number: Int, miscount: Int) {
  book = @book(stuff)
  tolerance = @tolerance(stuff, number)
  off_by = miscount.sign() * max(miscount.abs() - 50 + tolerance, 0)
  counted = book.stocks[book.stocks.size - 1] + @gain(stuff, number) + off_by
  waits =
    @write_offs.any(one => (one.stuff, one.week) == (stuff, number) and one.status == "pending")
  closes =
    number == book.open_week() and number < this_week and not waits and off_by.abs() <= tolerance
  status = close_week(people.manager, counted, mondays[number], stuff.name).status()
  expect status == if counted < 0 { 400 } else if closes { 200 } else { 409 }
  if status != 200 { return }
  @books[Int(stuff)].stocks.push(counted)
  @closed_under[(stuff, number)] = tolerance
}

fn Model.set_opening(
  edit self,
  people: People,
  stuff: Stuff,
  number: Int,
  stock: Int,
  reason: Str?,
) {
  is_fixed = @book(stuff).stocks.size > 1
    or @loads.any(load => load.stuff == stuff and load.week < number)
    or @write_offs.any(one => one.stuff == stuff and one.week < number)
  status = put_opening(people.manager, stuff.name, mondays[number], stock, reason).status()
  expect status == if is_fixed { 409 } else { 200 }
  if status == 200 {
    @books[Int(stuff)] = Book { first_week: number, stocks: [stock] }
    why = reason else "null"
    @openings[Int(stuff)].push("{mondays[number]} {stock} {why} meg")
  }
}

fn Model.act(edit self, people: People, action: Action) {
  match action {
    :weigh_in(stuff, when, gross, tare) => @weigh(people, stuff, when, "inbound", gross, tare)
    :weigh_out(stuff, when, is_bale, gross, tare) => {
      @weigh(people, stuff, when, if is_bale { "bale" } else { "residue" }, gross, tare)
    }
    :correct_load(pick, gross, tare) => if not @loads.is_empty() {
      @correct_load(people, pick, gross, tare)
    }
    :move_load(pick, to) => if not @loads.is_empty() { @move_load(people, pick, to) }
    :deduct_from(pick, kg) => if not @loads.is_empty() { @deduct_from(people, pick, kg) }
    :correct_cut(pick, kg) => if not @cuts.is_empty() { @correct_cut(people, pick, kg) }
    :close(stuff, number, miscount) => @close(people, stuff, number, miscount)
    :set_opening(stuff, number, extra, has_reason) => {
      @set_opening(people, stuff, number, 400 + extra, if has_reason { "recounted" } else { none })
    }
    :propose(stuff, number, is_loss, kg, approves) => {
      @propose(people, stuff, number, if is_loss { "loss" } else { "gain" }, kg, approves)
    }
    :decide(pick, approves) => if not @write_offs.is_empty() {
      pending = if pick.line < 8 {
        @write_offs.find_where(one => one.status == "pending")
      } else {
        none
      }

      @decide(people, pending else (pick.item % @write_offs.size), approves)
    }
    :restart(least_kg, per_mille) => {
      start(["TOLERANCE_KG={least_kg}", "TOLERANCE_PER_MILLE={per_mille}"])
      @least_kg = least_kg
      @per_mille = per_mille
    }
  }
}

// ## What an auditor sees

const balance_fields = "material status inbound_kg deducted_kg bales_kg residue_kg "
  + "loss_kg gain_kg opening_stock_kg closing_stock_kg imbalance_kg tolerance_kg"

fn cell(number: Int?) -> Text {
  if number is some(n) { "{n}" } else { "" }
}

// Each material's values for `balance_fields`.
fn Model.balances(self, number: Int) -> List<List<Text>> {
  Stuff.all.filter(stuff => @book(stuff).first_week <= number).map(stuff => {
    book = @book(stuff)
    opening = book.stocks.get(number - book.first_week)
    closing = book.stocks.get(number - book.first_week + 1)
    imbalance = closing.map(counted => (opening else 0) + @gain(stuff, number) - counted)
    totals = ["inbound", "deducted", "bale", "residue", "loss", "gain"].map(
      kind => "{@total(stuff, number, kind)}"
    )
    names: List<Text> = [stuff.name, if closing is none { "open" } else { "closed" }]
    names
      + totals
      + [cell(opening), cell(closing), cell(imbalance), cell(@tolerance(stuff, number))]
  })
}

// A sheet has an empty cell where a list has a null.
fn as_cells(rows: [List<Text>]) -> List<List<Text>> {
  rows.map(row => row.map(value => value.replace("null", "")))
}

fn Model.compare_week(self, auditor: TestClient, number: Int) {
  monday = mondays[number]
  expected = @lines + @write_offs.map(one => {
    Line { report: "adjustments", stuff: one.stuff, week: one.week, cells: one.cells() }
  })

  for only in ["", "pet", "steel"] {
    query = if only == "" { "" } else { "material={only}" }
    balances = @balances(number).filter(row => only == "" or only == row[0])
    shown = auditor.get("/weeks/{monday}/balances?{query}")
    expect as_cells(fields_of_each(shown, balance_fields)) == balances
    expect download(auditor, "balances.csv?{query}", monday).only(balance_fields).rows == balances

    for (report, names) in [
      ("tickets", ticket_fields),
      ("deductions", deduction_fields),
      ("adjustments", adjustment_fields),
    ] {
      rows = expected
        .filter(line => line.report == report and line.week == number)
        .filter(line => only == "" or only == line.stuff.name)
        .map(line => copy line.cells)
      page = auditor.get("/weeks/{monday}/{report}?limit=200&{query}")
      expect as_cells(fields_of_each(page, names, "items.")) == rows
      expect download(auditor, "{report}.csv?{query}", monday).only(names).rows == rows
    }
  }
}

// A load's latest line leads to all of its others.
fn Model.compare_history(self, auditor: TestClient, at: Int) {
  ids = @loads[at].ids
  shown = auditor.get("/tickets/{ids[ids.size - 1]}")
  expect shown.int_at("ticket.id") == ids[0]
  expect fields_of_each(shown, "id", "corrections.").join([]) == ids[1..].map(id => "{id}")

  cut_ids = @cuts.filter(cut => cut.load == at).flat_map(cut => copy cut.ids).sorted()
  expect fields_of_each(shown, "id", "deductions.").join([]) == cut_ids.map(id => "{id}")
}

fn play(actions: [Action]) {
  with_plant(people => {
    expect add_material(people.manager, "steel", mondays[0], 300).status() == 201
    var model = Model {}
    for action in actions { model.act(people, action) }
    for number in 0..mondays.size { model.compare_week(people.auditor, number) }
    for at in 0..model.loads.size { model.compare_history(people.auditor, at) }
    for stuff in Stuff.all {
      expect openings(people.auditor, stuff.name) == model.openings[Int(stuff)]
    }
  })
}

test "the server agrees with a plain model of the books" (actions: Actions) with scenarios {
  set_time_limit(2m)
  play(actions)
}

// A short list seldom corrects a correction, or gets past a material's first closing.
test "it still agrees after a long run" (actions: [Action; 170]) with scenarios {
  set_time_limit(5m)
  play(actions)
}
