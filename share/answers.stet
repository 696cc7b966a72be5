// What a guest says about the lodge. They answer on the same scale before and after their trip, so
// that the two can be compared.

pub table Subject | label: Str  | noun: Str {
  boat            | "Boat ride" | "the boat ride"
  rooms           | "Rooms"     | "the rooms"
  food            | "Food"      | "the food"
  wildlife        | "Wildlife"  | "the wildlife"
}

pub type Rating = Int where 1 <= it <= 5, "Choose a rating from 1 to 5."
pub type Note = Text where it.char_count() <= 500, "Keep this to 500 characters."

pub const ratings: List<Rating> = [1, 2, 3, 4, 5]

pub table rating_word(rating: Rating) -> Str {
  1    => "Poor"
  2    => "Fair"
  3    => "Good"
  4    => "Great"
  else => "Superb"
}

// A guest may leave a subject unrated, and still write about it.
pub data Answer { rating: Rating? = none, note: Note = "" }

pub data Answers {
  boat: Answer = Answer {},
  rooms: Answer = Answer {},
  food: Answer = Answer {},
  wildlife: Answer = Answer {},
}

pub fn Answers.about(self, subject: Subject) -> read Answer {
  match subject {
    :boat => @boat
    :rooms => @rooms
    :food => @food
    :wildlife => @wildlife
  }
}

// The claims about gaps call `about` as the code does, so it has a claim of its own.
pub proof fn each_subject_has_its_own_answer(answers: Answers) {
  claim answers.about(:boat) == answers.boat and answers.about(:rooms) == answers.rooms
  claim answers.about(:food) == answers.food and answers.about(:wildlife) == answers.wildlife
}

pub fn Answers.has_rating(self) -> Bool {
  Subject.all.any(subject => @about(subject).rating is not none)
}

// What one guest said before one trip, and after it.
pub data Comparison { expected: Answers, found: Answers }

// It's negative if the guest was let down, and none unless they rated the subject both times.
pub fn Comparison.gap(self, subject: Subject) -> Int? {
  claim is_gap(result, before: @expected.about(subject), after: @found.about(subject))

  (try @found.about(subject).rating) - (try @expected.about(subject).rating)
}

pub fn Comparison.has_note(self, subject: Subject) -> Bool {
  not @expected.about(subject).note.is_blank() or not @found.about(subject).note.is_blank()
}

// A gap is how far the rating moved from before the trip to after it, if there are both.
pub spec fn is_gap(gap: Int?, before: Answer, after: Answer) -> Bool {
  match (before.rating, after.rating) {
    (some(expected), some(found)) => gap is some(points) and expected + points == found
    else => gap is none
  }
}
