// The list of a shelf's books, with the number of words in each.
import ./flat
import ./index { Book }

const heading = "words\tbook\n"

pub fn text(books: [Book]) -> Text {
  var list: Text = heading
  for book in books {
    list.add("{book.text.word_count}\t{flat.safe_name(book.name)}\n")
  }

  list
}
