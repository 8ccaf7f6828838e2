// The editors' record of every gift.
import icons { Icon }
import locale
import extra/data_table { DataTable }
import widgets/dialog
import ../../src/gifts { GivenGift, Status }
import ../../src/library
import ./gift_form { GiftDialog }
import ./layout { Shell }

view GiftsScreen() at "/gifts" in Shell {
  live given = await Server.gifts.given()
  live readers = await Server.gifts.readers()
  live other_emails = await Server.gifts.other_emails()
  live serials = await Server.library.shelf()
  var is_giving = false

  live columns = [
    data_table.column("recipients", "To", cell_class: "wrap", also_shows: ["note"]),
    data_table.column("serial", "Good for", filter: true, cell_class: "wrap"),
    data_table.column("spent", "Spent"),
    data_table.column("given_at", "Given"),
    data_table.column("expires_at", "Expires"),
    data_table.column("status", "Status", options: Status.all.map(status => {
      data_table.FilterOption { value: status.name, label: label(status) }
    })),
    data_table.actions_column("Actions", width: 110),
  ]
  live table = data_table.table(@given, gift => gift.id, @columns)

  <title>"Gifts · Lamplight"</title>
  <header>
    <hgroup>
      <h1>"Gifts"</h1><p>"A gift pass opens any episode, even a new one, until it expires."</p>
    </hgroup>
    <button class="primary" on.click={@is_giving = true}>
      <Icon name={icons.gift}/>"Give passes"
    </button>
  </header>
  <DataTable table={@table} label="Gifts" empty="No passes have been given yet.">
    view cell(gift, field) {
      match field {
        "recipients" => <div>{gift.recipients} <small class="aside">{gift.note}</small></div>
        "spent" => "{gift.spent} of {gift.total}"
        "given_at" => "{locale.moment_date(gift.given_at)}"
        "expires_at" => "{locale.date_time(gift.expires_at)}"
        "status" => <span class="badge" class.success={gift.status is :active}>
          {label(gift.status)}
        </span>
        "actions" => <TakeBack gift={gift}/>
        else => "{@table.cell_text(gift, field)}"
      }
    }
  </DataTable>
  if @is_giving {
    <GiftDialog
      readers={@readers}
      other_emails={@other_emails}
      serials={@serials}
      on.close={@is_giving = false}
    />
  }
}

table label(status: Status) -> Str {
  :active     => "Active"
  :spent      => "All spent"
  :expired    => "Expired"
  :taken_back => "Taken back"
}

view TakeBack(gift: GivenGift) {
  fn take_back() {
    question = "Take back the unspent passes from {gift.recipients}?"
    detail = "Episodes that they've already opened stay open."
    if await dialog.confirm(
      question,
      detail: detail,
      accept: "Take them back",
      is_destructive: true,
    ) {
      await Server.gifts.take_back(gift.id)
    }
  }

  if gift.status is :active {
    <button
      class="small ghost"
      aria-label="Take back from {gift.recipients}"
      on.click={await take_back()}
    >
      "Take back"
    </button>
  }
}
