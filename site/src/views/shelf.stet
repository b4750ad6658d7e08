// What's kept under the set.
import widgets/tabs
import ../state/album
import ../state/keys
import ../world/stations { station_count }
import ./cards { Album }
import ./guide { Guide }
import ./handbook { Handbook }

type Book = handbook | cards | guide

fn title(book: Book) -> Text {
  match book {
    :handbook => "Handbook"
    :cards => "Cards, {album.card_count} of {station_count}"
    :guide => "How to listen"
  }
}

pub view Shelf() {
  var open = Book.handbook

  <section class="shelf" aria-label="The shelf">
    <tabs.Tabs
      id="books"
      aria-label="Books"
      items={Book.all}
      selected={@open}
      on.keydown={keys.keep_arrows(event)}
      on.select={@open = value}
    >
      view label(book) { {title(book)} }
    </tabs.Tabs>
    <tabs.Panel id="books">
      match @open {
        :handbook => <Handbook/>
        :cards => <Album/>
        :guide => <Guide/>
      }
    </tabs.Panel>
  </section>
}
