// A table of what each acceptance would rule out.
import fields
import time { Date }
import extra/data_table
import ../rules/season { Season }
import ../rules/words

data TradeOff { id: Int, festival: Text, opens: Date, requires: Text, cost: Text }
TradeOff is fields.Fields

const columns: List<data_table.Column> = [
  data_table.column("festival", "Say yes to", width: 240),
  data_table.column("opens", "Opens", width: 160),
  data_table.column("requires", "It requires", width: 240),
  data_table.column("cost", "And you give up", sortable: false),
]

fn trade_offs(season: Season) -> List<TradeOff> {
  season.contenders().map(outlook => {
    festival = outlook.entry.festival
    TradeOff {
      id: outlook.id,
      festival: festival.name,
      opens: festival.opens,
      requires: words.premiere(festival.requires, festival.country),
      cost: words.names(season.rivals(outlook)),
    }
  })
}

pub view TradeOffs(season: Season) {
  live table = data_table.table(trade_offs(season), row => "{row.id}", columns, is_paged: false)

  <data_table.Table
    table={@table}
    label="What each yes would cost"
    class="wrapping"
    empty="No invitation is still possible."
  >
    view cell(row, field) {
      match field {
        "festival" => <strong>{row.festival}</strong>
        "opens" => "{words.date(row.opens)}"
        "requires" => "{row.requires}"
        else => if row.cost.is_empty() {
          <span class="muted">"Nothing"</span>
        } else {
          <span class="danger">{row.cost}</span>
        }
      }
    }
  </data_table.Table>
}
