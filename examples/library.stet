// Uses the library on entries that are built in code, with no CSV.
import time { Date }
import /src/policy { Policy }
import /src/rounds { Entry }

const policy_json: [u8] = embed "policy.json"

fn main() {
  date = Date { year: 2027, month: 1, day: 4 }
  entries = [
    Entry { line: 1, date, payment: "P", event: :payment(80.00) },
    Entry { line: 2, date, payment: "P", event: :notice("D", "inquiry", "fraud", 80.00) },
    Entry { line: 3, date, payment: "P", event: :concession("D", 15.00) },
  ]
  statement = rounds.replay(Policy.read(policy_json), entries, date)
  for refusal in statement.refused { Log.line("entry {refusal.line}: {refusal.message}") }

  for account in statement.accounts {
    for id, dispute in account.payment.disputes {
      :merchant(due) = dispute.turn else continue
      Console.print("Answer {id} by {due}, or lose {dispute.split.contested}")
      for needed in dispute.missing_evidence() { Console.print("Send {needed.name}") }
    }
  }
}
