// A tile's name on the command line, such as 3/5/-2.
import ./grid { Cell }
import ./index { Zoom }

pub data Address { zoom: Zoom, cell: Cell }

pub Address is Shown, FromText {
  misfit = "must be ZOOM/X/Y"

  fn text(self) -> Text { "{@zoom}/{@cell.column}/{@cell.row}" }

  fn read(text: Str) -> Address? {
    [zoom, column, row] = text.split('/').list() else return none
    cell = Cell { column: try column.to_int(), row: try row.to_int() }
    Address { zoom: try Zoom.of(try zoom.to_int()), cell }
  }
}

expect Address.read("3/5/-2") == Address { zoom: 3, cell: Cell { column: 5, row: -2 } }

test "anything else is refused" {
  expect Address.read(each("", "1/2", "1/2/3/4", "-1/0/0", "31/0/0", "1/x/0")) is none
}
