import ./rules/clues { Objection }
import ./rules/look { Marks }
import ./rules/samples { cards, mabel, reunion }

expect [0, 65, 240].map(time) == ["7:00", "8:05", "11:00"]
expect describe(Look {}) == "long hair and no hat"

expect describe(Look { marks: Marks.of([:mud, :wine]), hair: :bobbed, hat: :fez })
  == "bobbed hair, a wine stain, muddy legs and the fez"

test "a paradox names the two visits in the right order" {
  cases: List<(Objection, Text)> = [
    (:walked_home, "Mabel walks home at the end of A, so B can't"),
    (:hair_grew, "Mabel's hair is longer at the start of B than at the end of A."),
    (:hair_shrank, "Mabel's hair is shorter at the start of B than at the end of A."),
    (:mark_appeared(:egg), "Mabel starts B with a fried egg, but leaves A without."),
    (:mark_vanished(:egg), "Mabel leaves A with a fried egg, but starts B without."),
    (:hat_changed(:fez, none), "Mabel leaves A with the fez, but starts B with no hat."),
  ]
  for (objection, start) in cases {
    expect explain(:jump(BadJump { position: 1, objection }), mabel(), [2, 0, 1]).starts_with(start)
  }
}

test "a false memory is quoted, with its visit and the one where it first happens" {
  (guest, expected) = each(
    (
      0,
      "Mabel says “I remember this.” in A, but doesn't live the other side of that meeting until C.",
    ),
    (1, "Otto says “You again!” in A, but doesn't first meet Pip until C."),
  )
  life = reunion().lives[guest]
  paradox = life.paradox_in(cards("BACD")) else panic("it's wrong")
  expect explain(paradox, life, cards("BACD"))
    == "{expected} Nobody remembers what hasn't happened yet."
}
