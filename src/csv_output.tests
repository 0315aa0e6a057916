import ./helpers { report_for }

// The writer quotes all of a row that has a semicolon, for spreadsheets that split cells there.
test "each value is next to the record that supplied it" {
  expect write(report_for("x,old,DOS\ny,,\"A, B\"", "X,new,BSD")) == """
    entry number,source records,serial,serial from,host,host from,os,os from,disputed fields
    "1","a:2; b:2","x","a:2","new","b:2","","","os"
    2,a:3,y,a:3,,,"A, B",a:3,

    """
}

test "a spreadsheet won't run a value as a formula" {
  expect csv.rows(write(report_for("=1+1,,", "")), ',')[1][2] == "'=1+1"
}
