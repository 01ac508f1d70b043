import ./rules/look { Marks }

expect [0, 65, 240].map(time) == ["7:00", "8:05", "11:00"]
expect describe(Look {}) == "long hair and no hat"

expect describe(Look { marks: Marks.of([:mud, :wine]), hair: :bobbed, hat: :fez })
  == "bobbed hair, a wine stain, muddy legs and the fez"
