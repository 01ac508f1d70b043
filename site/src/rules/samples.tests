// A small night that's written by hand, for other tests to share.
import ./life { Life }
import ./look { Deed, Look, Mark, Marks }
import ./visit { Exit, Stop, Visit }
import ./house

// A visit of 30 minutes that's spent on one spot, and whose deed shows after 15.
pub fn errand(start: Int, arrives_as: Look, deed: Deed, exit: Exit = :by_machine) -> Visit {
  Visit {
    arrives_as,
    stops: [Stop { place: house.place_of(deed), from: start, until: start + 30, deed }],
    exit,
  }
}

// Mabel borrows the fez at minute 115, spills the wine at 215, and hangs the fez up at 15.
pub fn mabels_visits() -> List<Visit> {
  [
    errand(100, Look {}, :borrow(:fez)),
    errand(200, Look { hat: :fez }, :mishap(:wine)),
    errand(0, Look { marks: Marks.of([Mark.wine]), hat: :fez }, :hang_up(:fez), exit: :on_foot),
  ]
}

pub fn mabel() -> Life {
  Life.of(:mabel, mabels_visits(), []) else panic("her night is sound")
}
