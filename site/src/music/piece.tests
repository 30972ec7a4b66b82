import ./endings
import ./model
import ./songbooks { Songbook }

test "each songbook has plenty of tunes, which obey the slow model" (seed: u8) {
  book = each(Songbook.front_porch, Songbook.haunted_house, Songbook.fairground).setup()
  learned = Style.learn(book.repertoire(), book.wishes.quote_limit)
  expect endings.count_tunes(learned, book.wishes) > 1000
  piece = compose(book, learned, [], seed) else panic("a tune qualifies")
  expect model.obeys(book, piece.notes)
}

test "a jingle that's switched off teaches nothing, and gets no underline" (seed: u8) {
  var book = Songbook.front_porch.setup()
  book.jingles[0].is_taught = false
  piece = compose(book, Style.learn(book.repertoire(), 4), [], seed) else panic("a tune qualifies")
  expect model.obeys(book, piece.notes)
  expect piece.fragments.all(fragment => fragment.jingle.name != "Westminster")
}
