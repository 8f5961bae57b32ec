import fields
import extra/data_table
import ../summary { Summary }

pub data Line { code: Text, in_cage: Int, found_here: Int, found_elsewhere: Int, stage: Text }

pub Line is fields.Fields

pub view CageLedger(day: Summary) {
  live columns = [
    data_table.column("code", "Cage", sortable: false),
    data_table.column("in_cage", "Holds", numeric: true),
    data_table.column("found_here", "From", numeric: true),
    data_table.column("found_elsewhere", "For", numeric: true),
    data_table.column("stage", "State", sortable: false),
  ]
  live table = data_table.table(lines(day), line => line.code, @columns)

  <section class="part ledger">
    <h3>"Cage by cage"</h3>
    <data_table.Table table={@table} label="Cage by cage" cards={false}/>
    <p class="aside">
      "“From” counts the strays taken out of a cage, and “For” those that belonged in it."
    </p>
  </section>
}

fn lines(day: Summary) -> List<Line> {
  day.cages.map(cage => Line {
    code: day.floor.code(cage.route),
    in_cage: cage.in_cage,
    found_here: day.strays.count(it => it.found_in == cage.route),
    found_elsewhere: day.strays.count(it => it.belongs_in == cage.route),
    stage: cage.stage.label,
  })
}
