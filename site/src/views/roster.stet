// The table of duties: who holds each, and who would get it if they went.
import fields
import extra/data_table
import ../game
import ../rules/cast { Duty, Villager }
import ../rules/village { Village }
import ../story/duties { as_label }

data Line { duty: Text, hours: Int, holder: Text, next: Text, is_neglected: Bool }
Line is fields.Fields

fn line_for(village: Village, duty: Duty) -> Line {
  holder = village.rota.holder(duty)
  Line {
    duty: as_label(duty),
    hours: duty.hours,
    holder: holder?.called else "Neglected",
    next: next_in_line(village, duty)?.called else "nobody",
    is_neglected: holder is none,
  }
}

// Whoever would step in if the holder were the only one to leave.
fn next_in_line(village: Village, duty: Duty) -> Villager? {
  holder = try village.rota.holder(duty)
  village.after_setting_out([holder]).rota.holder(duty)
}

pub view Roster() {
  live columns = [
    data_table.column("duty", "Duty", sortable: false, width: 126),
    data_table.column("hours", "Hours", sortable: false, width: 52, numeric: true),
    data_table.column("holder", "Holder", sortable: false, width: 86),
    data_table.column("next", "Next", sortable: false, width: 66),
  ]
  live lines = Duty.all.map(duty => line_for(game.village, duty))
  live table = data_table.table(@lines, line => line.duty, @columns, is_paged: false)

  <div class="leaf roster">
    <data_table.Table table={@table} label="Duties" cards={false}>
      view cell(line, field) {
        is_marked = field == "holder" and line.is_neglected
        <span class.neglected={is_marked}>{@table.cell_text(line, field)}</span>
      }
    </data_table.Table>
    <p class="aside">"“Next” is who would step in if the holder set out alone."</p>
  </div>
}
