// Reads replies and downloads for a test. Wherever these take `names`, it has spaces between them.
import csv
import server/scenarios { Reply, TestClient }
import server/sheets

// ## JSON

fn values(reply: Reply, names: Str, path: Str) -> List<Text> {
  names.words().map(name => copy reply.json_at("{path}{name}").trim_chars("\""))
}

// Returns some fields of the object at `path`, as in "pet 900 null".
pub fn fields(reply: Reply, names: Str, path: Str = "") -> Text {
  values(reply, names, path).join(" ")
}

// Returns some fields of each object in the list at `path`.
pub fn fields_of_each(reply: Reply, names: Str, path: Str = "") -> List<List<Text>> {
  List.filled_by(reply.int_at("{path}size"), at => values(reply, names, "{path}{at}."))
}

// Returns each of a material's openings without its time, as in "2027-02-15 500 null meg".
pub fn openings(by: TestClient, material: Str) -> List<Text> {
  reply = by.get("/materials/{material}/openings")
  expect reply.status() == 200
  fields_of_each(reply, "first_week opening_stock_kg reason recorded_by").map(row => row.join(" "))
}

// ## Downloads

pub data Sheet { header: List<Text>, rows: List<List<Text>> }

pub fn download(by: TestClient, name: Str, monday: Str = "2027-02-15") -> Sheet {
  reply = by.get("/weeks/{monday}/{name}")
  expect reply.status() == 200
  expect reply.header("content-type") == sheets.content_type
  rows = csv.rows(reply.body, ',')
  Sheet { header: rows[0], rows: rows[1..] }
}

// Returns a sheet with just these columns.
pub fn Sheet.only(self, names: Str) -> Sheet {
  columns =
    names.words().map(name => @header.find_where(top => top == name) else panic("no {name}"))
  Sheet {
    header: columns.map(at => copy @header[at]),
    rows: @rows.map(row => columns.map(at => copy row[at])),
  }
}

// Returns the rows below the header, with commas between their cells and none of the file's quotes.
pub fn Sheet.lines(self) -> List<Text> { @rows.map(row => row.join(",")) }
