// Compares the server with a plain model of the books. The model keeps each load's latest weights
// and a running total for each week, where the server sums lines.
import server/scenarios { Reply }
import ./balances { close_week }
import ./deductions { deduct, revise }
import ./main { People, with_plant }
import ./materials { put_opening }
import ./tickets { correct, weigh }

// Today is the last of these, so its week can't close, and its Sunday hasn't come.
const mondays: [Str] = ["2027-02-08", "2027-02-15", "2027-02-22", "2027-03-01"]
const sundays: [Str] = ["2027-02-14", "2027-02-21", "2027-02-28", "2027-03-07"]
const this_week = 3

type Stuff = pet | steel
type WeekNumber = Int where 0 <= it <= 3
type Weight = Int where 0 <= it <= 100
type Tare = Int where 0 <= it <= 30
type Miscount = Int where -60 <= it <= 60
type Choice = Int where 0 <= it <= 11

// Chooses a load or a deduction, and which of its lines to name it by.
data Pick { item: Choice, line: Choice }
data When { week: WeekNumber, is_sunday: Bool }

type Action =
  | weigh_in(Stuff, When, Weight, Tare)
  | weigh_out(Stuff, When, Bool, Weight, Tare)
  | correct_load(Pick, Weight, Tare)
  | deduct_from(Pick, Tare)
  | correct_cut(Pick, Weight)
  | close(Stuff, WeekNumber, Miscount)
  | set_opening(Stuff, WeekNumber, Weight)

type Actions = List<Action> where it.size <= 20

// `ids` has the original's id, and then its corrections'.
data Load { ids: List<Int>, stuff: Stuff, kind: Text, week: Int, day: Text, net: Int }
data Cut { ids: List<Int>, load: Int, kg: Int }

// `stocks` has the opening stock, and then the count that each week closed with.
data Book { first_week: Int, stocks: List<Int> }

fn Book.open_week(self) -> Int { @first_week + @stocks.size - 1 }

data Model {
  books: List<Book> = [
    Book { first_week: 1, stocks: [500] },
    Book { first_week: 0, stocks: [300] },
  ],
  loads: List<Load> = [],
  cuts: List<Cut> = [],
  totals: Map<(Stuff, Int, Text), Int> = Map(),
}

fn Model.book(self, stuff: Stuff) -> Book { @books[Int(stuff)] }

fn Model.total(self, stuff: Stuff, number: Int, kind: Str) -> Int {
  @totals.get((stuff, number, copy kind)) else 0
}

// How much the stock should have grown in that week.
fn Model.gain(self, stuff: Stuff, number: Int) -> Int {
  @total(stuff, number, "inbound")
    - ["deducted", "bale", "residue"].sum(kind => @total(stuff, number, kind))
}

// Counts a line about `load`, in the load's week or else the first open one.
fn Model.count(edit self, reply: Reply, load: Load, kind: Str, kg: Int) {
  number = max(load.week, @book(load.stuff).open_week())
  expect reply.text_at("week") == mondays[number] and reply.int_at("counted_kg") == kg
  @totals.get_or_insert((load.stuff, number, copy kind), 0) += kg
}

fn Model.cut_from(self, load: Int) -> Int {
  @cuts.filter(cut => cut.load == load).sum(cut => cut.kg)
}

fn Pick.id_in(self, ids: [Int]) -> Int { ids[@line % ids.size] }

// ## Actions

fn Model.weigh(
  edit self,
  people: People,
  stuff: Stuff,
  when: When,
  kind: Str,
  gross: Int,
  tare: Int,
) {
  day = if when.is_sunday { sundays[when.week] } else { mondays[when.week] }
  reply = weigh(people.operator, kind, gross, tare, day, stuff.name)
  book = @book(stuff)
  expect reply.status() == match () {
    _ if when.week == this_week and when.is_sunday => 422
    _ if when.week < book.first_week => 409
    _ if tare > gross => 422
    _ if when.week < book.open_week() => 409
    else => 201
  }

  if reply.status() != 201 { return }
  load = Load { ids: [reply.int_at("id")], stuff, kind, week: when.week, day, net: gross - tare }
  @count(reply, load, kind, load.net)
  @loads.push(load)
}

fn Model.correct_load(edit self, people: People, pick: Pick, gross: Int, tare: Int) {
  at = pick.item % @loads.size
  load = copy @loads[at]
  reply = correct(people.operator, pick.id_in(load.ids), gross, tare)
  expect reply.status()
    == if tare > gross { 422 } else if gross - tare < @cut_from(at) { 409 } else { 201 }
  if reply.status() != 201 { return }

  @count(reply, load, load.kind, gross - tare - load.net)
  @loads[at].ids.push(reply.int_at("id"))
  @loads[at].net = gross - tare
}

fn Model.deduct_from(edit self, people: People, pick: Pick, kg: Int) {
  at = pick.item % @loads.size
  load = copy @loads[at]
  reply = deduct(people.grader, pick.id_in(load.ids), kg)
  expect reply.status()
    == if load.kind != "inbound" { 422 } else if @cut_from(at) + kg > load.net { 409 } else { 201 }
  if reply.status() != 201 { return }

  @count(reply, load, "deducted", kg)
  @cuts.push(Cut { ids: [reply.int_at("id")], load: at, kg })
}

fn Model.correct_cut(edit self, people: People, pick: Pick, kg: Int) {
  at = pick.item % @cuts.size
  cut = copy @cuts[at]
  load = copy @loads[cut.load]
  reply = revise(people.grader, pick.id_in(cut.ids), kg)
  expect reply.status() == if @cut_from(cut.load) - cut.kg + kg > load.net { 409 } else { 201 }
  if reply.status() != 201 { return }

  @count(reply, load, "deducted", kg - cut.kg)
  @cuts[at].ids.push(reply.int_at("id"))
  @cuts[at].kg = kg
}

fn Model.close(edit self, people: People, stuff: Stuff, number: Int, miscount: Int) {
  book = @book(stuff)
  counted = book.stocks[book.stocks.size - 1] + @gain(stuff, number) + miscount
  closes = number == book.open_week() and number < this_week and miscount.abs() <= 50
  status = close_week(people.manager, counted, mondays[number], stuff.name).status()
  expect status == if counted < 0 { 400 } else if closes { 200 } else { 409 }
  if status == 200 { @books[Int(stuff)].stocks.push(counted) }
}

fn Model.set_opening(edit self, people: People, stuff: Stuff, number: Int, stock: Int) {
  is_fixed =
    @book(stuff).stocks.size > 1 or @loads.any(load => load.stuff == stuff and load.week < number)
  status = put_opening(people.manager, stuff.name, mondays[number], stock).status()
  expect status == if is_fixed { 409 } else { 200 }
  if status == 200 {
    @books[Int(stuff)] = Book { first_week: number, stocks: [stock] }
  }
}

fn Model.act(edit self, people: People, action: Action) {
  match action {
    :weigh_in(stuff, when, gross, tare) => @weigh(people, stuff, when, "inbound", gross, tare)
    :weigh_out(stuff, when, is_bale, gross, tare) => {
      @weigh(people, stuff, when, if is_bale { "bale" } else { "residue" }, gross, tare)
    }
    :correct_load(pick, gross, tare) => if not @loads.is_empty() {
      @correct_load(people, pick, gross, tare)
    }
    :deduct_from(pick, kg) => if not @loads.is_empty() { @deduct_from(people, pick, kg) }
    :correct_cut(pick, kg) => if not @cuts.is_empty() { @correct_cut(people, pick, kg) }
    :close(stuff, number, miscount) => @close(people, stuff, number, miscount)
    :set_opening(stuff, number, extra) => @set_opening(people, stuff, number, 400 + extra)
  }
}

// ## What an auditor sees

const balance_fields: [Str] = [
  "material",
  "status",
  "inbound_kg",
  "deducted_kg",
  "bales_kg",
  "residue_kg",
  "opening_stock_kg",
  "closing_stock_kg",
  "imbalance_kg",
]

fn cell(number: Int?) -> Text {
  if number is some(n) { "{n}" } else { "" }
}

// Each material's values for `balance_fields`.
fn Model.balances(self, number: Int) -> List<List<Text>> {
  Stuff.all.filter(stuff => @book(stuff).first_week <= number).map(stuff => {
    book = @book(stuff)
    opening = book.stocks.get(number - book.first_week)
    closing = book.stocks.get(number - book.first_week + 1)
    imbalance = closing.map(counted => (opening else 0) + @gain(stuff, number) - counted)
    totals = ["inbound", "deducted", "bale", "residue"].map(kind => "{@total(stuff, number, kind)}")
    names: List<Text> = [stuff.name, if closing is none { "open" } else { "closed" }]
    names + totals + [cell(opening), cell(closing), cell(imbalance)]
  })
}

// Returns some fields of each item in a reply's list, as a sheet would have them.
fn listed(reply: Reply, path: Str, fields: [Str]) -> List<List<Text>> {
  var rows = List<List<Text>>()
  for at in 0..reply.int_at("{path}size") {
    rows.push(
      fields.map(field => reply.json_at("{path}{at}.{field}").trim_chars("\"").replace("null", ""))
    )
  }

  rows
}

fn Model.compare(self, people: People) {
  for number, monday in mondays {
    shown = people.auditor.get("/weeks/{monday}/balances")
    expect listed(shown, "", balance_fields) == @balances(number)
  }
}

fn play(actions: [Action]) {
  with_plant(people => {
    expect materials.add(people.manager, "steel", mondays[0], 300).status() == 201
    var model = Model {}
    for action in actions { model.act(people, action) }
    model.compare(people)
  })
}

test "the server agrees with a plain model of the books" (actions: Actions) with scenarios {
  set_time_limit(2m)
  play(actions)
}

// A short list seldom corrects a correction, or gets past a material's first closing.
test "it still agrees after a long run" (actions: [Action; 120]) with scenarios {
  set_time_limit(5m)
  play(actions)
}
