// A guest's request for a place on a trip, as it's saved.
import server/private_rows { Private }

pub type Status = unanswered | approved | declined

pub data Request {
  order: Text,             // This sorts after that of any earlier request.
  address: Private<Text>,  // The guest's email address. Its owner is the trip's id.
  status: Status,
}
