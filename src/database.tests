import server/scenarios
import server/test_db
import ./block { Cell, Hertz, max_hertz }
import ./scenes

with scenarios

test "an area has the same box as a block that fills it" {
  (cell, hz) = (Cell(each(0, Int.max_value() - 2)), Hertz(each(3, max_hertz - 7)))
  scenes.with_register(people => {
    expect scenes.file(people.acme, [scenes.span(hz, hz + 5, [cell, cell + 2])]).status() == 201
    area = Extent { first_cell: cell, last_cell: cell + 2, low_hz: hz, high_hz: hz + 5 }
    expect test_db.rows("select ({extent})::text from block")
      == test_db.rows("select {box_of(area)}::text::box::text")
  })
}
