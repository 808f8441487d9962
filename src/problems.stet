// The ways in which a history can contradict itself.
import time { Date }
import ./terms { Name }

pub table Problem  | message: Str {
  unknown_terms    | "no terms have this id"
  unknown_hire     | "the hire has no earlier offer"
  no_open_offer    | "the hire has no open offer"
  offer_withdrawn  | "the hire's offer was withdrawn"
  not_started      | "the hire hasn't started"
  not_employed     | "the hire hasn't started, or has already left"
  no_search        | "no search for a replacement is open"
  cannot_replace   | "the departure opened no search, so change this hire's offer to an ordinary offer, which has a fee of its own"
  search_has_offer | "another replacement already has an offer"
  duplicate_hire   | "another hire has this id"
  leave_ends_early | "the leave ends before it begins"
  no_invoicing     | "the hire's terms have no invoicing"
}

pub type HistoryError =
  | duplicate_terms(id: Name)
  | bad_event(position: Int, date: Date, hire: Name, problem: Problem)

HistoryError is Shown {
  fn text(self) -> Text {
    match self {
      :duplicate_terms(id) => "two terms have the id {id}"
      :bad_event(position, date, hire, problem) =>
        "events[{position}] ({hire}, {date}): {problem.message}"
    }
  }
}
