import ./helpers/parties { OneOfFew, few, party_of }
import ./models/routes { all_traffic }
import ./reading { read_party }
import ./sample { sample_party }

fn best_circles(gathering: Gathering) -> Partition {
  gathering.cutting.stages[gathering.cutting.best_stage()].circles
}

test "the sample falls into six circles, which three guests hold together" {
  sample = Gathering.of(sample_party())
  expect best_circles(sample).groups.map(members => sample.names_of(members).join(" ")).sorted()
    == [
      "Abby Cora Hazel Joe June Otto Ruth Sam Theo",
      "Aisha Callum Jonas Mei Noor Priya Tom",
      "Bea Felix Ingrid Maggie Oscar Walt",
      "Dev Hannah Kwame Liam Sofia Yuki",
      "Elsa Finn Ravi Tariq Zoë",
      "Enzo Gia Lucia Marco Nonna Paolo Rosa",
    ]
  expect sample.names_of(sample.indispensable) == ["Priya", "Rosa", "Ruth"]
}

test "those who were strangers to everyone already aren't said to drift" {
  gathering = Gathering.of(read_party("Hub knows A, B, D\nB knows C\nD knows E, F\nX knows Y\nZ"))
  absence = gathering.absence_of(gathering.find("Hub") else never)
  expect gathering.names_of(absence.staying) == ["D", "E", "F"]
  expect absence.drifting.map(members => gathering.names_of(members).join(" ")) == ["B C", "A"]
  expect absence.cut_off() == 3
  expect gathering.absence_of(gathering.find("Z") else never).cut_off() == 0
}

test "bridges have friends in other circles, and the busiest comes first" {
  // Three triangles make a loop. A1 is at the end of two of the links between them.
  gathering = Gathering.of(read_party("""
    A1, A2, A3 know each other
    B1, B2, B3 know each other
    C1, C2, C3 know each other
    A1 knows B1, C1
    B2 knows C1
    """))
  expect gathering.names_of(gathering.indispensable) == ["A1", "C1"]
  expect gathering.names_of(gathering.bridges(best_circles(gathering))) == ["B1", "B2"]

  sample = Gathering.of(sample_party())
  expect sample.names_of(sample.bridges(best_circles(sample))) == ["Marco", "Tom", "Noor", "Sam"]
}

test "the plain model picks the same bridges, at every stage" (pairs: List<(OneOfFew, OneOfFew)>) {
  gathering = Gathering.of(party_of(few, pairs))
  traffic = all_traffic(gathering.web)
  for stage in gathering.cutting.stages {
    circle_of = stage.circles.group_of
    var crossing = List.filled(few, 0.0)
    for a in 0..few {
      for b in 0..few {
        if circle_of[a] != circle_of[b] { crossing[a] += traffic[a][b] }
      }
    }

    ranked = everyone(few)
      .filter(guest => crossing[guest] > 0.0 and not gathering.indispensable.has(guest))
      .sorted_by(guest => -(crossing[guest] * 1000.0).round().to_int_clamped())
    expect gathering.bridges(stage.circles) == ranked[..min(4, ranked.size)]
  }
}

// Zachary's karate club is the example in Girvan and Newman's paper.
const karate_club = """
  1 knows 2, 3, 4, 5, 6, 7, 8, 9, 11, 12, 13, 14, 18, 20, 22, 32
  2 knows 3, 4, 8, 14, 18, 20, 22, 31
  3 knows 4, 8, 9, 10, 14, 28, 29, 33
  4 knows 8, 13, 14
  5 knows 7, 11
  6 knows 7, 11, 17
  7 knows 17
  9 knows 31
  24 knows 26, 28, 30
  25 knows 26, 28, 32
  27 knows 30
  32 knows 26, 29
  33 knows 9, 15, 16, 19, 21, 23, 24, 30, 31, 32
  34 knows 9, 10, 14, 15, 16, 19, 20, 21, 23, 24, 27, 28, 29, 30, 31, 32, 33
  """

test "the karate club divides as it's known to" {
  club = Gathering.of(read_party(karate_club))
  expect club.web.links().size == 78

  first = club.cutting.cuts[0]
  expect club.names_of([first.link.a, first.link.b]) == ["1", "32"]
  expect first.routes.to_fixed(2) == "71.39"
  expect club.cutting.stages[1].circles.groups.map(members => members.size) == [19, 15]

  best = club.cutting.stages[club.cutting.best_stage()]
  expect best.circles.groups.map(members => members.size).sorted() == [1, 5, 6, 10, 12]
  expect (F64(best.fit) / (156.0 * 156.0)).to_fixed(3) == "0.401"
}
