expect read_name(" Dr. Ana  Ruiz ") == "Dr. Ana Ruiz"
expect read_name("Ana \u{feff} .") == "Ana"
expect read_name("Ana and Ben") is none
expect read_name("Ana comes with Ben") is none
expect read_name("a guest") == "a guest"
