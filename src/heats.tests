// Runs a race once for each way in which its two sides can overlap. A simulation only gets through
// about ten orders of a scene this long, so this slows the database down, and starts one side at
// each step of the other.
import sql
import tasks
import server/scenarios { Reply, set_peer, wait }
import server/test_db
import ./main { People, with_plant }
import ./replies { openings }
import ./requests { add_material }

pub const first_week = "2027-02-15"
pub const second_week = "2027-02-22"

const round_trip = 10ms

// A material that's new for one race, and how long before the second request the first one starts.
pub data Heat { material: Text, lead: Duration, longest_lead: Duration }

// Returns the two statuses, with a space between them.
pub fn Heat.run(self, first: concurrent fn() -> Reply, second: concurrent fn() -> Reply) -> Text {
  @run_any(() => "{first().status()}", () => "{second().status()}")
}

pub fn Heat.run_any(self, first: concurrent fn() -> Text, second: concurrent fn() -> Text) -> Text {
  set_peer("sql", :slow(round_trip))
  results = tasks.map_index(2, i => {
    wait(max(if i == 0 { -@lead } else { @lead }, 0s))
    began = Clock.monotonic()
    ending = if i == 0 { first() } else { second() }

    // The leads have to reach past each end of a request, or some overlaps would go untried.
    if @lead.ms().abs() == @longest_lead.ms() {
      expect round_trip * 2 <= Clock.monotonic() - began < @longest_lead
    }

    ending
  })

  set_peer("sql", :ok)
  results.join(" ")
}

// Runs `race` for each lead, half a round trip apart, and returns the different things that it
// returned. Each heat's material begins in `first_week` with 500 kg.
pub fn outcomes(race: fn(People, Heat) -> Text) -> List<Text> { outcomes_within(300ms, race) }

pub fn outcomes_within(longest_lead: Duration, race: fn(People, Heat) -> Text) -> List<Text> {
  var seen = List<Text>()
  with_plant(people => {
    for lead_ms in -longest_lead.ms()..=longest_lead.ms() by round_trip.ms() / 2 {
      heat = Heat { material: "heat{lead_ms}", lead: Duration.from_ms(lead_ms), longest_lead }
      expect add_material(people.manager, heat.material, first_week, 500).status() == 201
      seen.push_unique(race(people, heat))
    }
  })

  seen.sorted()
}

// ## What a heat left behind

// Returns the rows that a query finds, as in "1 a, 2 b".
pub fn stored(query: Sql) -> Text {
  test_db.rows(query).map(row => row.map(cell => cell else "null").join(" ")).join(", ")
}

pub fn Heat.opening(self) -> Text {
  stored("select first_week, opening_stock_kg from material where name = {@material}")
}

// Returns the stock of each opening that's listed, and checks that the books use the last one.
pub fn Heat.kept(self, people: People) -> Text {
  listed = openings(people.auditor, @material)
  expect listed[listed.size - 1].starts_with("{@opening()} ")
  listed.map(opening => copy opening.split(' ').list()[1]).join(", ")
}

pub fn Heat.tickets(self) -> Text {
  stored("""
    select week, gross_kg - tare_kg - replaced_kg from ticket
    where material = {@material} order by id
    """)
}

pub fn Heat.deductions(self) -> Text {
  stored("select week, kg - replaced_kg from deduction where material = {@material} order by id")
}

// Returns the weights that a material's lines count, and marks those in the second week.
pub fn Heat.counted(self) -> Text {
  stored("""
    select (gross_kg - tare_kg - replaced_kg)::text
      || case when week = {second_week}::date then ' later' else '' end
    from ticket where material = {@material} order by id
    """)
}

// Returns each adjustment's status, and the loss that the first week shows.
pub fn Heat.adjusted(self, people: People) -> Text {
  shown = people.auditor.get("/weeks/{first_week}/balances?material={@material}")
  statuses = stored("select status from adjustment where material = {@material} order by id")
  "[{statuses}]; {shown.text_at("0.status")} with {shown.int_at("0.loss_kg")} lost"
}

pub fn Heat.closings(self) -> Text {
  stored("""
    select week, opening_stock_kg, inbound_kg - deducted_kg, closing_stock_kg from closing
    where material = {@material} order by week
    """)
}
