fn names_of(texts: [Text]) -> Names {
  var names = Names.new()
  for text in texts { names.push(text) }
  names
}

test "an index finds just the names that it was made of" (texts: Set<Text>, other: Text) {
  listed = texts.keys()
  names = names_of(listed)
  index = Index.new(names)
  for number, text in listed {
    expect names.get(number) == text and index.find(names, text) == number
  }

  expect index.find(names, other) == listed.find(other)
}

expect Index.new(names_of(["a", "b", "c", "b", "a"])) fails Repeated { first: 1, again: 3 }
