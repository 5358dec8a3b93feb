import server/scenarios
import server/test_db
import ./block { Cell, Hertz, max_hertz }
import ./scenes

with scenarios

const source: Str = embed "database.stet"

test "the top of database.stet lists just the tables, indexes and functions that there are" {
  listed =
    source.lines().filter_map(line => line.strip_prefix("// - `")).map(rest => copy rest.cut('`').0)
  scenes.with_server(() => {
    found = test_db.rows("""
      select relname from pg_class
      where relnamespace = current_schema()::regnamespace and relkind in ('r', 'i')
        and oid not in (select conindid from pg_constraint)
      union all
      select proname from pg_proc where pronamespace = current_schema()::regnamespace
      """)
    names = found.map(row => row[0] else panic("a name is never null"))
    ours = names.filter(name => not name.starts_with("st_") and not name.starts_with("acted_once"))
    expect ours.sorted() == listed.sorted()
  })
}

test "an area has the same box as a block that fills it" {
  (cell, hz) = (Cell(each(0, Int.max_value() - 2)), Hertz(each(3, max_hertz - 7)))
  scenes.with_register(people => {
    expect scenes.file(people.acme, [scenes.span(hz, hz + 5, [cell, cell + 2])]).status() == 201
    area = Extent { first_cell: cell, last_cell: cell + 2, low_hz: hz, high_hz: hz + 5 }
    expect test_db.rows("select ({extent})::text from block")
      == test_db.rows("select {box_of(area)}::text::box::text")
  })
}
