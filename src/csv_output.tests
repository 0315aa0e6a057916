import ./helpers { report_for }

// The writer quotes all of a row that has a semicolon, for spreadsheets that split cells there.
test "each value is next to the record that supplied it" {
  expect write(report_for("x,old,DOS\ny,,\"A, B\"", "X,new,BSD")) == """
    entry number,source records,serial,serial from,host,host from,os,os from,disputed fields
    "1","a:2; b:2","x","a:2","new","b:2","","","os"
    2,a:3,y,a:3,,,"A, B",a:3,

    """
}

test "a spreadsheet won't run a value as a formula" {
  expect csv.rows(write(report_for("=1+1,,", "")), ',')[1][2] == "'=1+1"
}

// Returns the cells for a field that keeps these values, each from a record of its own.
fn cells_for(values: [Str]) -> List<Text> {
  kept = List.filled_by(values.size, at => report.Supplied {
    value: values[at],
    source: "a",
    record: "a:{at}",
  })

  field = report.Field { name: "os", kept, disputed: [], overruled: [] }
  row(["os"], Entry { number: 1, records: [], fields: [field], history: [] })[2..4]
}

test "a value that has a semicolon doesn't move the others away from their records" {
  expect cells_for(["A; B", "C"]) == [`"A; B"; C`, "a:0; a:1"]
  expect cells_for(["A", "B; C"]) == [`A; "B; C"`, "a:0; a:1"]
  expect cells_for([`"A`, `B"`]) == [`"""A"; B"`, "a:0; a:1"]
  expect cells_for(["A; B"]) == ["A; B", "a:0"]
}
