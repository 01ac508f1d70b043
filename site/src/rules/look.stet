// The condition that a guest is in, and the things that can change it.

// A mark lasts for the rest of a guest's life. Each is drawn on its own part of the body.
pub table Mark | noun: Str {
  paint        | "a splash of paint"
  plaster      | "a sticking plaster"
  soot         | "a sooty cheek"
  wine         | "a wine stain"
  icing        | "a blob of icing"
  egg          | "a fried egg"
  mud          | "muddy legs"
}

pub table Hair | length: Int | noun: Str {
  long         | 3           | "long hair"
  bobbed       | 2           | "bobbed hair"
  cropped      | 1           | "cropped hair"
}

pub table Hat | noun: Str {
  topper      | "the top hat"
  stetson     | "the cowboy hat"
  fez         | "the fez"
  helmet      | "the Viking helmet"
  cone        | "the party hat"
  crown       | "the crown"
  toque       | "the chef's hat"
  boater      | "the straw hat"
}

pub type Deed = mishap(Mark) | haircut(Hair) | borrow(Hat) | hang_up(Hat)

// A set of marks, as a flag for each. It never allocates, which keeps the proofs about it short.
pub type Marks { flags: [Bool; 7] = [false; 7] }

pub fn Marks.of(marks: [Mark]) -> Marks {
  var all = Marks {}
  for mark in marks { all.add(mark) }
  all
}

pub fn Marks.has(self, mark: Mark) -> Bool { @flags[Int(mark)] }
pub fn Marks.add(edit self, mark: Mark) { @flags[Int(mark)] = true }

pub data Look { marks: Marks = Marks {}, hair: Hair = :long, hat: Hat? = none }

// Whether someone who looks like this could look like `later` one day. Hats come and go, so they
// don't count.
pub fn Look.can_age_into(self, later: Look) -> Bool {
  claim result
    == (later.hair.length <= @hair.length and every mark: Mark {
      if @marks.has(mark) { later.marks.has(mark) }
    })

  later.hair.length <= @hair.length and @mark_missing_from(later) is none
}

pub fn Look.mark_missing_from(self, other: Look) -> Mark? {
  Mark.all.first_where(mark => @marks.has(mark) and not other.marks.has(mark))
}

pub fn Look.undergo(edit self, deed: Deed) {
  claim (old self).can_age_into(self)

  match deed {
    :mishap(mark) => @marks.add(mark)
    :haircut(hair) => if hair.length < @hair.length { @hair = hair }
    :borrow(hat) => @hat = hat
    :hang_up(_) => @hat = none
  }
}
