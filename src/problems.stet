// The ways in which a history can contradict itself.

pub table Problem  | message: Str {
  no_open_offer    | "the hire has no open offer"
  offer_withdrawn  | "the hire's offer was withdrawn"
  not_employed     | "the hire hasn't started, or has already left"
  not_left         | "the hire hasn't left"
  no_search        | "no search for a replacement is open"
  search_has_offer | "another replacement already has an offer"
  duplicate_hire   | "another hire has this id"
  leave_ends_early | "the leave ends before it begins"
}
