import fields
import time { Date }
import extra/data_table
import ../rules/fees
import ../rules/festival { Euros }
import ../rules/outlook { Outlook }
import ../rules/pack { EarlierFee }
import ../rules/season { Season }
import ../rules/words

// An earlier edition has no entry to link to, and its `id` is its place among the earlier fees.
data FeeRow {
  id: Int,
  is_earlier: Bool = false,
  festival: Text,
  status: Text,
  send_by: Date? = none,
  fee: Euros? = none,
}

FeeRow is fields.Fields

const columns: List<data_table.Column> = [
  data_table.column("festival", "Festival"),
  data_table.column("status", "Status"),
  data_table.column("send_by", "Send by"),
  data_table.column("fee", "Fee", numeric: true),
]

fn fee_row(season: Season, outlook: Outlook) -> FeeRow {
  row = FeeRow { id: outlook.id, festival: outlook.entry.festival.name, status: "Paid" }
  match fees.charge(season, outlook) {
    :paid(amount) => FeeRow { ..row, fee: amount }
    :due(amount, until, _) => FeeRow { ..row, status: "To send", send_by: until, fee: amount }
    :nothing => FeeRow { ..row, status: words.standing(season.verdict(outlook), outlook) }
  }
}

fn earlier_rows(paid_for: [EarlierFee]) -> List<FeeRow> {
  List.filled_by(paid_for.size, id => FeeRow {
    id,
    is_earlier: true,
    festival: paid_for[id].festival,
    status: "Paid, earlier edition ({paid_for[id].year})",
    fee: paid_for[id].paid,
  })
}

pub view FeeTable(season: Season) {
  live rows = season.chosen().map(outlook => fee_row(season, outlook))
    + earlier_rows(season.pack.earlier_fees)
  live table = data_table.table(@rows, row => "{row.id} {row.is_earlier}", columns, is_paged: false)

  totals = fees.totals(season)

  <dl class="stats">
    <div><dt>"Paid"</dt><dd>{words.money(totals.paid)}</dd></div>
    <div><dt>"Still to pay"</dt><dd>{words.money(totals.due)}</dd></div>
    <div><dt>"In all"</dt><dd>{words.money(totals.paid + totals.due)}</dd></div>
    <div>
      <dt>"Extra if you leave it late"</dt><dd>{words.money(totals.due_at_most - totals.due)}</dd>
    </div>
  </dl>
  <data_table.Table table={@table} label="Fees">
    view cell(row, field) {
      match field {
        "festival" if row.is_earlier => "{row.festival}"
        "festival" => <button class="link" on.click={Window.scroll_to("entry-{row.id}")}>
          {row.festival}
        </button>
        "status" => "{row.status}"
        "send_by" => "{row.send_by.map(day => words.date(day)) else "–"}"
        else => "{row.fee.map(fee => words.money(fee)) else "–"}"
      }
    }
  </data_table.Table>
}
