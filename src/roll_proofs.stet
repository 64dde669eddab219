// Why blank frames, the frames' order and --skip-blank have no say in any frame's grade or margins.
part of roll

// The rolls have the same balance. Two frames that read the same and have the same lock get the
// same grade, whatever their names and the other frames' locks are.
spec fn are_graded_alike(roll: Roll, other: Roll) -> Bool {
  identical(roll.balance, other.balance) and every frame in roll.frames {
    every twin in other.frames {
      if frame.survey.reading == twin.survey.reading and frame.grade.lock == twin.grade.lock {
        identical(frame.grade, twin.grade)
      }
    }
  }
}

// Rule 1: taking out a frame that the sheet marks as blank changes no other frame's grade.
pub proof fn blank_frames_change_no_grade(roll: Roll, at: Size, without: Roll) {
  require without.choices.base == roll.choices.base
  require at < roll.frames.size and roll.frames[at].grade.verdict is :blank
  require readings_of(without.frames) == readings_of(roll.frames).without(at)

  claim are_graded_alike(roll, without)

  balance.ignores_blank_frames(
    readings_of(roll.frames),
    at,
    readings_of(without.frames),
    roll.choices.base,
  )
}

// Rule 1: nor does reordering the frames.
pub proof fn order_changes_no_grade(roll: Roll, reordered: Roll) {
  require reordered.choices.base == roll.choices.base
  require is_permutation(readings_of(roll.frames), readings_of(reordered.frames))

  claim are_graded_alike(roll, reordered)

  balance.ignores_order(readings_of(roll.frames), readings_of(reordered.frames), roll.choices.base)
}

// What a frame's scan shows, whatever its name is.
spec data View { preview: Preview, reading: Reading, dimensions: Dimensions }

spec fn View.edges(self, base: Color?) -> Edges? {
  if find_edges(@preview, @reading, @dimensions, base) returns _ {
    find_edges(@preview, @reading, @dimensions, base)
  } else {
    none
  }
}

spec fn view_of(frame: Frame) -> View {
  survey = frame.survey
  View { preview: survey.preview, reading: survey.reading, dimensions: survey.dimensions }
}

spec fn Roll.views(self) -> [View] { @frames.map(frame => view_of(frame)) }

// Two frames that show the same, are turned alike and have the same lock get the same margins.
spec fn are_cropped_alike(roll: Roll, other: Roll) -> Bool {
  every frame in roll.frames {
    every twin in other.frames {
      if view_of(frame) == view_of(twin)
          and frame.survey.orientation == twin.survey.orientation
          and frame.grade.lock == twin.grade.lock {
        frame.crop == twin.crop
      }
    }
  }
}

// Rule 1: taking out a frame that the sheet marks as blank changes no other frame's margins.
pub proof fn blank_frames_change_no_margin(roll: Roll, at: Size, without: Roll) {
  require without.choices.base == roll.choices.base
  require without.choices.finds_margins == roll.choices.finds_margins
  require at < roll.frames.size and roll.frames[at].grade.verdict is :blank
  require without.views() == roll.views().without(at)

  claim are_cropped_alike(roll, without)

  blank_frames_change_no_grade(roll, at, without)
  usual.ignores_blank_frames(edges_of(roll.frames), at, edges_of(without.frames))
}

// Nor does reordering the frames.
pub proof fn order_changes_no_margin(roll: Roll, reordered: Roll) {
  require reordered.choices.base == roll.choices.base
  require reordered.choices.finds_margins == roll.choices.finds_margins
  require is_permutation(roll.views(), reordered.views())

  claim are_cropped_alike(roll, reordered)

  spec base = base_for_edges(roll.balance, roll.choices)
  views_decide(roll, base)
  views_decide(reordered, base_for_edges(reordered.balance, reordered.choices))
  order_changes_no_grade(roll, reordered)
  usual.ignores_order(edges_of(roll.frames), edges_of(reordered.frames))
}

// Rule 7: the same scans get the same settings and margins, whether or not either roll skips.
pub proof fn skipping_changes_no_picture(roll: Roll, other: Roll) {
  require other.choices.base == roll.choices.base
  require other.choices.finds_margins == roll.choices.finds_margins
  require other.views() == roll.views()

  claim are_graded_alike(roll, other) and are_cropped_alike(roll, other)

  views_decide(roll, base_for_edges(roll.balance, roll.choices))
  views_decide(other, base_for_edges(other.balance, other.choices))
}

proof fn views_decide(roll: Roll, base: Color?) {
  require base == base_for_edges(roll.balance, roll.choices)

  claim identical(readings_of(roll.frames), roll.views().map(view => view.reading))
  claim identical(edges_of(roll.frames), roll.views().map(view => view.edges(base)))
}
