// Compares the server with a plain model of the books. The model keeps each load's latest weights
// and a running total for each week, where the server sums lines.
import server/scenarios
import ./balances { close_week }
import ./deductions { deduct, revise }
import ./main { People, with_plant }
import ./tickets { correct, weigh }

// The last of these is the current week, which can't close yet.
const mondays: [Str] = ["2027-02-15", "2027-02-22", "2027-03-01"]

type WeekNumber = Int where 0 <= it <= 2
type Weight = Int where 0 <= it <= 100
type Tare = Int where 0 <= it <= 30
type Pick = Int where 0 <= it <= 3
type Miscount = Int where -60 <= it <= 60

type Action =
  | weigh_in(WeekNumber, Weight, Tare)
  | weigh_out(WeekNumber, Bool, Weight, Tare)
  | correct_load(Pick, Weight, Tare)
  | deduct_from(Pick, Tare)
  | correct_cut(Pick, Weight)
  | close(WeekNumber, Miscount)

type Actions = List<Action> where it.size <= 20

data Load { id: Int, kind: Text, week: Int, net: Int }
data Cut { id: Int, load: Int, kg: Int }

data Model {
  loads: List<Load> = [],
  cuts: List<Cut> = [],
  totals: Map<(Int, Text), Int> = Map(),
  closed_weeks: Int = 0,
  stock: Int = 500,
}

fn Model.total(self, number: Int, kind: Str) -> Int { @totals.get((number, copy kind)) else 0 }

fn Model.count(edit self, number: Int, kind: Str, kg: Int) {
  @totals.get_or_insert((max(number, @closed_weeks), copy kind), 0) += kg
}

fn Model.cut_from(self, load: Int) -> Int {
  @cuts.filter(cut => cut.load == load).sum(cut => cut.kg)
}

fn Model.weigh(edit self, people: People, number: Int, kind: Str, gross: Int, tare: Int) {
  reply = weigh(people.operator, kind, gross, tare, mondays[number])
  if tare > gross {
    expect reply.status() == 422
    return
  }

  if number < @closed_weeks {
    expect reply.status() == 409
    return
  }

  @loads.push(Load { id: reply.int_at("id"), kind, week: number, net: gross - tare })
  @count(number, kind, gross - tare)
}

fn Model.act(edit self, people: People, action: Action) {
  match action {
    :weigh_in(number, gross, tare) => @weigh(people, number, "inbound", gross, tare)
    :weigh_out(number, is_bale, gross, tare) => {
      @weigh(people, number, if is_bale { "bale" } else { "residue" }, gross, tare)
    }
    :correct_load(pick, gross, tare) => if not @loads.is_empty() {
      at = pick % @loads.size
      load = copy @loads[at]
      status = correct(people.operator, load.id, gross, tare).status()
      expect status
        == if tare > gross { 422 } else if gross - tare < @cut_from(at) { 409 } else { 201 }
      if status != 201 { return }
      @count(load.week, load.kind, gross - tare - load.net)
      @loads[at].net = gross - tare
    }
    :deduct_from(pick, kg) => if not @loads.is_empty() {
      at = pick % @loads.size
      load = copy @loads[at]
      reply = deduct(people.grader, load.id, kg)
      if load.kind != "inbound" {
        expect reply.status() == 422
        return
      }

      if @cut_from(at) + kg > load.net {
        expect reply.status() == 409
        return
      }

      @cuts.push(Cut { id: reply.int_at("id"), load: at, kg })
      @count(load.week, "deducted", kg)
    }
    :correct_cut(pick, kg) => if not @cuts.is_empty() {
      at = pick % @cuts.size
      cut = @cuts[at]
      fits = @cut_from(cut.load) - cut.kg + kg <= @loads[cut.load].net
      expect revise(people.grader, cut.id, kg).status() == if fits { 201 } else { 409 }
      if not fits { return }
      @count(@loads[cut.load].week, "deducted", kg - cut.kg)
      @cuts[at].kg = kg
    }
    :close(number, miscount) => {
      counted = @stock
        + @total(number, "inbound")
        - @total(number, "deducted")
        - @total(number, "bale")
        - @total(number, "residue")
        + miscount
      closes = number == @closed_weeks and number < 2 and miscount.abs() <= 50
      status = close_week(people.manager, counted, mondays[number]).status()
      expect status == if counted < 0 { 400 } else if closes { 200 } else { 409 }
      if status != 200 { return }
      @closed_weeks += 1
      @stock = counted
    }
  }
}

test "the server agrees with a plain model of the books" (actions: Actions) with scenarios {
  set_time_limit(2m)
  with_plant(people => {
    var model = Model {}
    for action in actions { model.act(people, action) }

    for number, monday in mondays {
      shown = people.auditor.get("/weeks/{monday}/balances")
      expect (shown.text_at("0.status") == "closed") == (number < model.closed_weeks)
      expect shown.int_at("0.inbound_kg") == model.total(number, "inbound")
      expect shown.int_at("0.deducted_kg") == model.total(number, "deducted")
      expect shown.int_at("0.bales_kg") == model.total(number, "bale")
      expect shown.int_at("0.residue_kg") == model.total(number, "residue")
    }
  })
}
