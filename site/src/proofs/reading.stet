// Why a later line never undoes an earlier one.
part of reading

proof fn stays_taken_in(line: Str, before: Party, after: Party) {
  require is_taken_in(line, before) and loses_nothing(before, after)
  claim is_taken_in(line, after)
}
