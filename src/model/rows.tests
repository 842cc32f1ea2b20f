// Writes the model's steps as the rows of a log, and gives those to the library.
import /src/log_file
import /src/policy { Policy }
import /src/rounds { Statement }
import /src/samples { Slip, cells_of, day, header }
import /src/split { Money }
import ./model { Model, PaymentId, Step }

// Returns a step's row of the log, apart from its date.
pub fn row_for(payment: PaymentId, step: Step) -> Text? {
  name = payment.name
  match step {
    :wait(_) => none
    :pay(cents) => "payment,{name},,,,{Money.units(cents)},"
    :refund(cents) => "refund,{name},,,,{Money.units(cents)},"
    :act(id, :notice(round, demand)) => {
      amount = demand.map(cents => Money.units(cents).text()) else ""
      "notice,{name},{id.name},{round.stage.name},{round.reason.name},{amount},"
    }
    :act(id, :submit(documents)) =>
      "submission,{name},{id.name},,,,{documents.map(document => document.name).join(";")}"
    :act(id, :concede(cents)) => "concession,{name},{id.name},,,{Money.units(cents)},"
    :act(id, :withdraw(cents)) => "withdrawal,{name},{id.name},,,{Money.units(cents)},"
    :act(id, :rule(cents)) => "ruling,{name},{id.name},,,{Money.units(cents)},"
    :act(id, :appeal(stage)) => "appeal,{name},{id.name},{stage.name},,,"
  }
}

pub data Row { day: Int, payment: PaymentId, step: Step, is_refused: Bool, slip: Slip = :faultless }

fn Row.text(self) -> Text {
  rest = row_for(@payment, @step) else panic("a wait has no row")
  cells = cells_of("{day(@day)},{rest}")
  last = cells.size - 1
  @slip.cells(cells[..last], cells[last], last).join(",")
}

pub fn Row.is_refused_on(self, today: Int) -> Bool {
  @is_refused and (@day <= today or @slip is not :faultless)
}

// Takes the steps, and returns their rows of the log.
pub fn log_steps(edit model: Model, steps: [(PaymentId, Step)]) -> List<Row> {
  var rows = List<Row>()
  for (payment, step) in steps {
    is_refused = not model.step(payment, step)
    if step is not :wait(_) {
      rows.push(Row { day: model.today, payment, step, is_refused })
    }
  }

  rows
}

pub fn statement_of(rows: [Row], policy: Policy, today: Int) -> Statement {
  log = header + rows.map(row => "{row.text()}\n").join("")
  log_file.read(log).statement(policy, day(today))
}
