fn broken(text: Str) -> List<Text> {
  var words = List<Text>()
  for word in text.words() { words.push(word) }
  into_runs(words).map(run => run.join(" "))
}

test "60 characters fit, however many bytes they take, and 61 don't" {
  half = "ὦ".repeat(29)
  expect broken("{half}. {half}") == ["{half}. {half}"]
  expect broken("{half}. {half}!") == ["{half}.", "{half}!"]
}

test "a word of the full width gets a caption to itself" {
  word = "o".repeat(60)
  expect broken("a {word} b") == ["a", word, "b"]
}

test "a caption ends with a sentence if it can, even inside quotation marks" {
  expect broken("He said, “Bury no one.” But I will go, and I will heap the earth on him.")
    == ["He said, “Bury no one.”", "But I will go, and I will heap the earth on him."]
}

test "failing that, it ends with a clause" {
  expect broken("Many are the wonders, and none of them is more wonderful than man.")
    == ["Many are the wonders,", "and none of them is more wonderful than man."]
}

test "without punctuation, the captions are about even" {
  expect broken("he crosses the grey sea before the storms of the winter south wind")
    == ["he crosses the grey sea before the", "storms of the winter south wind"]
}

test "a short cry doesn't flash by in a caption of its own" {
  expect broken("Oh! he crosses the grey sea before the storms of the winter wind")[0]
    == "Oh! he crosses the grey sea before"
}

test "nor does a cry at the end" {
  expect broken("he crosses the grey sea before the storms of a winter wind. Oh!")[1]
    == "the storms of a winter wind. Oh!"
}

test "an extra caption is better than a break in the middle of a phrase" {
  expect broken(
    "Last of all shall I pass thither, and far most miserably of all, before the term of my sorry life is wholly spent."
  )
    == [
      "Last of all shall I pass thither,",
      "and far most miserably of all,",
      "before the term of my sorry life is wholly spent.",
    ]
}
