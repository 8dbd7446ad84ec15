test "any logbook reads back as it was saved, in the same order" (book: Logbook) {
  saved = encode(book)
  expect decode(saved) == book
  expect encode(decode(saved)) == saved
}
