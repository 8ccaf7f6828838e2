// The field in which an editor finds the readers for a gift.
import text_search
import unicode
import widgets/combobox
import ../../src/gifts { Reader }

const most_suggestions = 50

// `other_emails` are those of the accounts that can't be given passes.
pub view ReaderPicker(readers: [Reader], other_emails: [Text], edit chosen: List<combobox.Option>) {
  var search = ""

  // Enter takes the first in the list. That would be someone else if what's typed is the whole
  // address of a person who isn't listed, because they're already picked or can't be.
  live unlisted_emails = other_emails
    + readers.filter(reader => @chosen.any(it => it.value == reader.id)).map(it => copy it.email)
  live is_unlisted = @unlisted_emails.any(email => plain(email) == plain(@search))
  live matches: List<Reader> = if @is_unlisted { [] } else { find(readers, @search) }

  <combobox.MultiSelect
    aria-label="Readers"
    placeholder="Find readers by name or email"
    chosen={@chosen}
    options={@matches[..min(@matches.size, most_suggestions)].map(option_for)}
    on.search={@search = value}
    on.change={@chosen = value}
  />
  <input type="hidden" name="unpicked" value={@search}/>
}

// A search that has something before an @ is the start of an address.
fn find(readers: [Reader], search: Str) -> List<Reader> {
  typed = plain(search)
  if typed.bytes.find_last('@') is some(at) and at > 0 {
    readers
      .filter(it => plain(it.email).starts_with(typed))
      .sorted_by(it => plain(it.email) != typed)
  } else {
    readers.filter(it => text_search.contains(option_for(it).label, search))
  }
}

fn plain(email: Str) -> Text { unicode.lower(unicode.trim(email)) }

fn option_for(reader: Reader) -> combobox.Option {
  combobox.Option { value: reader.id, label: "{reader.name} ({reader.email})" }
}
