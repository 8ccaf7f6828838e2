// All of a reader's passes, and what they've spent them on.
import locale
import extra/data_table { DataTable }
import ../../src/wallet { SpentPass }
import ./layout { Shell }
import ./tickets { FreeTicket, GiftTicket }

view PassesScreen() at "/passes" in Shell {
  live passes = await Server.wallet.all_passes()
  live history = await Server.wallet.history()

  <title>"Your passes · Lamplight"</title>
  <hgroup>
    <h1>"Your passes"</h1>
    <p>"Each opens one episode for good. Those that expire soonest are spent first."</p>
  </hgroup>
  <section>
    <h2>"Gift passes"</h2>
    if @passes.gifts.is_empty() {
      <p class="empty">"When an editor gives you passes, they'll be here."</p>
    }
    <ul class="tickets">
      for gift in @passes.gifts { <GiftTicket passes={gift}/> }
    </ul>
  </section>
  <section>
    <h2>"Free passes"</h2>
    if @passes.free.is_empty() {
      <p class="empty">
        "Every serial has a free pass for you. Those for the serials you've begun will be here."
      </p>
    }
    <ul class="tickets">
      for serial in @passes.free {
        <FreeTicket pass={serial.pass}>
          <a href="/serials/{serial.id}">{serial.title}</a>
        </FreeTicket>
      }
    </ul>
  </section>
  <section><h2>"Spent"</h2><History spent={@history}/></section>
}

view History(spent: List<SpentPass>) {
  live columns = [
    data_table.column("title", "Episode", sortable: false, cell_class: "wrap"),
    data_table.column("serial", "Serial", filter: true, cell_class: "wrap"),
    data_table.column("kind", "Pass", filter: true),
    data_table.column("spent_at", "Opened"),
  ]
  live table = data_table.table(spent, pass => "{pass.serial_id}/{pass.number}", @columns)

  <DataTable table={@table} label="Spent passes" empty="You haven't spent a pass yet.">
    view cell(pass, field) {
      match field {
        "title" => <a href="/serials/{pass.serial_id}/episodes/{pass.number}">
          "{pass.number}. {pass.title}"
        </a>
        "spent_at" => "{locale.date_time(pass.spent_at)}"
        else => "{@table.cell_text(pass, field)}"
      }
    }
  </DataTable>
}
