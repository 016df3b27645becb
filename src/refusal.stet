// Why a request was refused. The client gets "ERR" and the case's name, and nothing has changed.
// README.md explains each one to users, so add a new case there too.
pub type Refusal =
  | bad_login       // The first line isn't a LOGIN with a role and one of its tokens.
  | too_many_tries  // This address has sent too many wrong tokens.
  | not_allowed     // The request is for another role.
  | unknown_command
  | wrong_arguments  // There are too many or too few.
  | bad_name
  | bad_reference
  | bad_event
  | bad_amount
  | bad_reinstatements
  | bad_rate
  | layer_exists  // A layer of that name has other terms, or another cap.
  | no_such_layer
  | reference_used  // The layer has a loss of another amount or event under that reference.
  | reversed  // That loss was reversed, so its correction needs a new reference.
  | event_too_large  // The event's total loss would be over 10^15.
  | similar_event  // It would start an event that differs from a standing one only in letter case.
  | no_such_event  // The layer has no standing payment on that event.
  | no_such_entry
  | not_latest  // It's an older entry that paid something, or whose event needs its retention.
