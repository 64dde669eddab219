// Grades and crops one frame, given what the whole roll has decided.
import ./balance { Balance }
import ./crop { Crop, LockedMargins, Side, length_toward }
import ./edges { Edges }
import ./failure { Failure }
import ./grade { Grade }
import ./locks { Lock }
import ./survey { Survey }
import ./usual { Usual }

pub data Frame { survey: Survey, grade: Grade, edges: Edges?, crop: Crop }

pub fn Frame.of(
  take survey: Survey,
  roll_balance: Balance?,
  own: Edges?,
  roll_usual: Usual,
  lock: Lock,
) -> Frame {
  grade = Grade.of(survey.reading, roll_balance, lock)
  crop = crop_of(survey, own, roll_usual, lock)
    else fail Failure { message: "locks.csv: the margins leave no pixel of {survey.file_name}" }

  Frame { survey, grade, edges: own, crop }
}

pub fn Frame.picture_name(self) -> Text { "{@survey.name}.png" }

// Returns none if the margins leave no pixel.
pub fn crop_of(survey: Survey, own: Edges?, roll_usual: Usual, lock: Lock) -> Crop? {
  // Only a lock can do that.
  claim if (own is none or own?.scan == survey.dimensions) and lock.margins == LockedMargins {} {
    result is not none
  }

  // Nor does anything else take over a quarter of the scan, or more than a picture's own edges do.
  claim if result is some(made) and (own is none or own?.scan == survey.dimensions) {
    every side: Side {
      made.margins.on(side).source is :locked
        or made.cut(side) <= length_toward(side, survey.dimensions) / 4
    }
  }

  claim if result is some(made) and own is some(found) {
    every side: Side {
      made.margins.on(side).source is :locked or made.cut(side) <= found.on(side)
    }
  }

  Crop.of(
    survey.dimensions,
    survey.orientation,
    roll_usual.margins(survey.dimensions, own),
    lock.margins,
  )
}
