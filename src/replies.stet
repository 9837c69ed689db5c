// What a visitor is told when their link doesn't lead to a file.
import json { Json }
import server/http { Response }
import ./state { Withdrawal }

// Like the server's other errors, it has a code and a message.
data Gone is Json { error: Text, message: Text, reason: Text, withdrawn_at: Moment }

pub fn withdrawn(withdrawal: Withdrawal) -> Response {
  Withdrawal { reason, at } = withdrawal
  body = Gone {
    error: "withdrawn",
    message: "This file has been withdrawn.",
    reason,
    withdrawn_at: at,
  }

  http.json(410, json.encode(body))
}
