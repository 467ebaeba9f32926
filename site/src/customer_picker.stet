// Where a butcher finds the customer for a new order. Anyone can take any name, so the address
// comes first, and no name can answer to an address.
import text_search
import unicode
import widgets/combobox { Option, SearchableSelect }
import ../../src/people { Person }

// `name` is that of the form's field, which gets the customer's id.
pub view CustomerPicker(name: HtmlName) {
  var search = ""

  live everyone = Server.people.list()
  live matches = @everyone.map(all => choices_for(all, @search))

  <div class="customer">
    <label for="customer">"Customer"</label>
    <SearchableSelect
      id="customer"
      name={name}
      placeholder="Search by name or email"
      options={@matches}
      mode={:auto_highlight}
      no_options="Nobody matches. Invite them from People."
      on.search={@search = value}
      required
    />
  </div>
}

fn choices_for(everyone: [Person], search: Str) -> List<Option> {
  customers = everyone.filter(person => not person.is_disabled)
  if search.has('@') { return with_address(customers, search).map(choice_of) }
  customers.map(choice_of).filter(choice => text_search.contains(choice.label, search))
}

fn choice_of(person: Person) -> Option {
  Option { value: person.id, label: "{person.email} ({person.name})" }
}

// Those whose address begins with what's typed, with an exact match first.
fn with_address(customers: [Person], search: Str) -> List<Person> {
  typed = without_case(unicode.trim(search))
  (address, rest) = typed.cut(' ')

  // Picking someone leaves their name after the address, where it may then be partly deleted.
  if rest is some(name) {
    return customers.filter(
      it => without_case(it.email) == address and without_case("({it.name})").starts_with(name)
    )
  }

  customers
    .filter(it => without_case(it.email).starts_with(address))
    .sorted_by(it => without_case(it.email) != address)
}

// Unicode takes the Kelvin sign for a k, and a long s for an s, but accounts tell them apart.
fn without_case(address: Str) -> Text {
  var folded = ""
  for letter in address.chars {
    folded.push_char(
      if letter is '\u{212A}' | '\u{17F}' { letter } else { unicode.fold_char(letter) }
    )
  }

  folded
}
