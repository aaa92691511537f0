// Fits a sheet to a paper, in whole millimeters.

// From the smallest to the largest.
pub table Paper | long: Int | short: Int {
  a4            | 297       | 210
  a3            | 420       | 297
  a2            | 594       | 420
  a1            | 841       | 594
}

pub Paper is Shown {
  fn text(self) -> Text { @name.upper_ascii() }
}

pub Paper is FromText {
  misfit = "must be A4, A3, A2 or A1"

  fn read(text: Str) -> Paper? { Paper.from_name(text.lower_ascii()) }
}

// How many of the sheet's millimeters go into 100 of the paper's. Under half size, nobody could
// read it.
pub type Reduction = Int where 100 <= it <= 200

// A reduction is a multiple of one of these, which keeps it within a tenth of the least that fits.
pub type Step = Int where it == 4 or it == 10

// The sheet is at its top left corner.
pub data Page { width: Int, height: Int, reduction: Reduction = 100 }

fn Page.holds(self, width: Int, height: Int) -> Bool {
  100 * width <= @reduction * @width and 100 * height <= @reduction * @height
}

pub data TooLarge { asked: Paper, smallest: Paper? }

pub fn TooLarge.describe(self) -> Text {
  advice = match @smallest {
    some(paper) => "The smallest paper that would do is {paper}."
    none => "None of the four papers would do."
  }

  "the sheet is too large for {@asked}, even at half size. {advice}"
}

// Returns the page that's turned to suit a sheet of this size.
fn Paper.turned(self, width: Int, height: Int) -> Page {
  on_side = Page { width: @long, height: @short }
  if width >= height or on_side.holds(width, height) { return on_side }
  Page { width: @short, height: @long }
}

fn Paper.shrunk(self, width: Int, height: Int, step: Step) -> Page? {
  page = @turned(width, height)
  needed = max((100 * width).ceil_div(page.width), (100 * height).ceil_div(page.height))
  Page { ..page, reduction: try Reduction.of(max(100, needed.round_up(step))) }
}

// Whether a sheet fits in this room at `part` / `whole` of its size.
spec fn fits_in(across: Int, down: Int, width: Int, height: Int, part: Int, whole: Int) -> Bool {
  width * part <= across * whole and height * part <= down * whole
}

spec fn fits_on(paper: Paper, width: Int, height: Int, part: Int, whole: Int) -> Bool {
  fits_in(paper.long, paper.short, width, height, part, whole)
    or fits_in(paper.short, paper.long, width, height, part, whole)
}

// Returns the page for a sheet of this size.
pub fn Paper.fit(self, width: Int, height: Int, step: Step) -> Page {
  // It's refused just when it doesn't fit at half size, and then the smallest that would do is
  // named.
  claim fails == not fits_on(self, width, height, 1, 2)
  claim if fails TooLarge { asked, smallest } {
    asked == self
      and (if smallest is some(named) { fits_on(named, width, height, 1, 2) })
      and every other: Paper {
        if fits_on(other, width, height, 1, 2) {
          smallest is some(named) and named.long <= other.long
        }
      }
  }

  // The page is this paper, and has room for the whole sheet.
  claim if succeeds {
    max(result.width, result.height) == @long
      and min(result.width, result.height) == @short
      and fits_in(result.width, result.height, width, height, 100, result.reduction)
      and result.reduction % step == 0
  }

  // A sheet that fits keeps its size, and any other is within a tenth of the largest that fits.
  claim if succeeds {
    (result.reduction == 100) == fits_on(self, width, height, 1, 1)
  }

  claim if succeeds and result.reduction > 100 {
    not fits_on(self, width, height, 1000, 9 * result.reduction)
  }

  // Turning the page wouldn't let the sheet be any larger.
  claim every part: Int, whole: Int {
    if succeeds and 0 < part <= whole and fits_on(self, width, height, part, whole) {
      fits_in(result.width, result.height, width, height, part, whole)
    }
  }

  @shrunk(width, height, step) else fail TooLarge {
    asked: self,
    smallest: Paper.all.first_where(paper => paper.shrunk(width, height, step) is not none),
  }
}
