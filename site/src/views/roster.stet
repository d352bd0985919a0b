// The table of duties: who holds each, and who would get it if they went.
import fields
import extra/data_table
import ../game
import ../rules/cast { Duty, Villager }
import ../rules/rota { Rota }
import ../story/duties { as_label }

const neglected = "Neglected"

data Line { duty: Text, hours: Int, holder: Text, next: Text }
Line is fields.Fields

fn line_for(now: Rota, duty: Duty) -> Line {
  holder = now.holder(duty)
  Line {
    duty: as_label(duty),
    hours: duty.hours,
    holder: holder?.called else neglected,
    next: next_in_line(now, duty)?.called else "nobody",
  }
}

// Whoever would step in if the holder were the only one to leave.
fn next_in_line(now: Rota, duty: Duty) -> Villager? {
  var without = copy now
  without.send_away([try now.holder(duty)])
  without.fill_vacancies()
  without.holder(duty)
}

pub view Roster() {
  live columns = [
    data_table.column("duty", "Duty", sortable: false, width: 126),
    data_table.column("hours", "Hours", sortable: false, width: 52, numeric: true),
    data_table.column("holder", "Holder", sortable: false, width: 86),
    data_table.column("next", "Next", sortable: false, width: 66),
  ]
  live lines = Duty.all.map(duty => line_for(game.village.rota, duty))
  live table = data_table.table(@lines, line => line.duty, @columns, is_paged: false)

  <div class="leaf roster">
    <data_table.Table table={@table} label="Duties" cards={false}>
      view cell(line, field) {
        text = @table.cell_text(line, field)
        <span class.neglected={text == neglected}>{text}</span>
      }
    </data_table.Table>
    <p class="aside">"“Next” is who would step in if the holder set out alone."</p>
  </div>
}
