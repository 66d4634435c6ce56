import ./helpers/samples { room_of }

test "each edition has as many nouns as its name says" {
  expect Edition.all.map(edition => "of_{Noun.all.count(noun => edition.has(noun))}")
    == Edition.all.map(edition => "{edition.name}")
}

test "the whole book may make and leave every noun" {
  for noun in Noun.all {
    expect Scope.whole_book.may_make.has(noun) and Scope.whole_book.may_leave.has(noun)
  }
}

test "the earlier versions' searches follow in turn, unless the room has a noun that they lacked" {
  (with_key, with_seer) = (room_of(["@ key door"]), room_of(["@ seer door"]))
  expect Scope.all.map(scope => scope.fallback(with_key))
    == [some(:original_nouns), some(:originals_left_after), none]
  expect Scope.whole_book.fallback(with_seer) is none
}
