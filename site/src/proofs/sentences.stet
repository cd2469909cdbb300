// Why a later line never undoes an earlier one.
part of sentences

proof fn stays_true(sentence: Sentence, before: Party, after: Party) {
  require sentence.is_true_of(before) and loses_nothing(before, after)
  claim sentence.is_true_of(after)
}

proof fn stays_taken_in(line: Str, before: Party, after: Party) {
  require is_taken_in(line, before) and loses_nothing(before, after)
  claim is_taken_in(line, after)

  if read_sentence(line) returns sentence {
    if sentence.is_true_of(before) { stays_true(sentence, before, after) }
  }
}
