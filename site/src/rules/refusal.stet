// The reasons for which the book turns a record down. Each Text names an animal or a pasture.
pub type Refusal =
  | missing
  | damaged
  | blank_name
  | blank_tag
  | name_taken(Text)
  | tag_taken(Text)
  | pasture_in_use(Text)
  | has_relatives(Text)
  | unlikely_date
  | future_date
  | arrives_before_birth(Text)
  | not_on_ranch(Text)
  | already_left(Text)
  | already_castrated(Text)
  | records_outside_stay(Text)
  | not_female(Text)
  | not_male(Text)
  | parent_too_young(parent: Text, calf: Text)
  | mother_absent(mother: Text, calf: Text)
  | calved_too_soon(Text)
  | tested_before_birth(Text)
  | tested_twice(calf: Text, bull: Text)
  | two_fathers(Text)
  | castrated_too_soon(bull: Text, calf: Text)
  | record_changed
  | moves_undecided
  // The rest are for a spreadsheet's rows, and may name a column or quote a cell.
  | unreadable_row(Text)
  | missing_column(Text)
  | repeated_column(Text)
  | extra_cells
  | blank_cell(Text)
  | unknown_record(Text)
  | unknown_sex(Text)
  | unreadable_date(Text)
  | two_birthdays
  | unknown_tag(Text)
  | unknown_pasture(Text)
  | other_details(tag: Text, what: Text)
  | other_row(Text)
  | book_changed

pub fn Refusal.message(self) -> Text {
  match self {
    :missing => "That's no longer in the book."
    :damaged => "Some of its records don't fit together."
    :blank_name => "It needs a name."
    :blank_tag => "Every animal needs an ear tag."
    :name_taken(name) => "There's already a pasture called {name}."
    :tag_taken(tag) => "Another animal already has the tag {tag}."
    :pasture_in_use(name) => "Animals have been in {name}, so the book has to keep it."
    :has_relatives(animal) => "{animal} is named in a birth or a test, and has to stay in the book."
    :unlikely_date => "That date can't be right. Check its year."
    :future_date => "That day hasn't come yet."
    :arrives_before_birth(animal) => "{animal} can't arrive before being born."
    :not_on_ranch(animal) => "{animal} wasn't on the ranch that day."
    :already_left(animal) =>
      "{animal} has already left the ranch. Strike that out in the Daybook first."
    :already_castrated(animal) =>
      "{animal} is already castrated. Strike that out in the Daybook first."
    :records_outside_stay(animal) => "{animal} would have a record from a day off the ranch."
    :not_female(animal) => "{animal} is recorded as a mother, and so has to be female."
    :not_male(animal) => "{animal} has a record that only a male can have."
    :parent_too_young(parent, calf) => "{parent} is too young to be a parent of {calf}."
    :mother_absent(mother, calf) => "{mother} has to be on the ranch on the day {calf} is born."
    :calved_too_soon(mother) => "{mother} would have two calvings less than a pregnancy apart."
    :tested_before_birth(calf) => "{calf} can't be tested before being born."
    :tested_twice(calf, bull) => "{calf} already has a result for {bull}. Remove that one first."
    :two_fathers(calf) =>
      "A test has already confirmed the father of {calf}. Remove that one first."
    :castrated_too_soon(bull, calf) => "{bull} would be the confirmed father of {calf}, but castrated before that calf was conceived."
    :record_changed => "This record has changed since the form was opened, so nothing was saved. Cancel, and open it again."
    :moves_undecided => "Choose whether to keep or drop the moves that are listed."
    :unreadable_row(why) => "The file can't be read past here, since {why}."
    :missing_column(column) =>
      "The first row has to name the columns, and has no “{column}”. Is this a CSV file?"
    :repeated_column(column) => "Two columns are called “{column}”."
    :extra_cells =>
      "It has more cells than the first row. A cell with a comma or a semicolon in it needs quotes."
    :blank_cell(column) => "It needs something under “{column}”."
    :unknown_record(cell) => "“{cell}” isn't one of the kinds of record."
    :unknown_sex(cell) => "The sex has to be female, male, F or M, and not “{cell}”."
    :unreadable_date(cell) =>
      "“{cell}” isn't a date such as 2027-02-03 or 3/2/2027, with all four digits of its year."
    :two_birthdays => "A birth's date is the birthday, but “born” gives another day."
    :unknown_tag(tag) => "No animal has the tag {tag}, in the book or in the file."
    :unknown_pasture(name) => "There's no pasture called {name}. Add it in Pastures first."
    :other_details(tag, what) => "The {what} of {tag} isn't the same in the book, or in another row. A file never corrects a record."
    :other_row(animal) => "Another row about {animal} contradicts this one."
    :book_changed => "The book has changed, so nothing was recorded. Look at the preview again."
  }
}
