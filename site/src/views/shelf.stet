// What's kept under the set.
import widgets/tabs
import ../state/desk
import ../world/stations { station_count }
import ./cards { Album }
import ./handbook { Handbook }

type Book = handbook | cards

fn title(book: Book) -> Text {
  match book {
    :handbook => "Handbook"
    :cards => "Cards, {desk.card_count} of {station_count}"
  }
}

pub view Shelf() {
  var open = Book.handbook

  <section class="shelf" aria-label="The shelf">
    <tabs.Tabs
      id="books"
      aria-label="Books"
      items={Book.all}
      selected={@open}
      on.select={@open = value}
    >
      view label(book) { {title(book)} }
    </tabs.Tabs>
    <tabs.Panel id="books">
      match @open {
        :handbook => <Handbook/>
        :cards => <Album/>
      }
    </tabs.Panel>
  </section>
}
