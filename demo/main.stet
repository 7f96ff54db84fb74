// An order system that tracks payment and shipping. It walks one order through its life, and then
// audits and surveys the table.
import statetable { Machine, Row, Table }

type Status = placed | in_review | paid | shipped | canceled
type Action = pay | approve | ship | cancel
type Check = over_cents(Int) | in_stock

// The context that guards are judged against.
data Order { cents: Int, is_in_stock: Bool }

const order_table = Table<Status, Action, Check>.new([
  // The first row that passes wins, so the fallback comes last.
  Row { from: :placed, event: :pay, guard: :over_cents(100_000), to: :in_review },
  Row { from: :placed, event: :pay, to: :paid },
  Row { from: :placed, event: :cancel, to: :canceled },
  Row { from: :in_review, event: :approve, to: :paid },
  Row { from: :in_review, event: :cancel, to: :canceled },
  Row { from: :paid, event: :ship, guard: :in_stock, to: :shipped },
  Row { from: :paid, event: :cancel, to: :canceled },
])

fn Order.passes(self, check: Check) -> Bool {
  match check {
    :over_cents(limit) => @cents > limit
    :in_stock => @is_in_stock
  }
}

fn attempt(edit machine: Machine<Status, Action, Check>, action: Action, order: Order) {
  machine.send(action, check => order.passes(check)) catch refusal {
    Console.print("{refusal}")
    return
  }

  permitted = machine.permitted(check => order.passes(check))
  Console.print("{action}: now {machine.state}, which permits {permitted}")
}

fn plan_shipping(machine: Machine<Status, Action, Check>, order: Order) {
  if machine.route([:shipped], check => order.passes(check)) is some(steps) {
    Console.print("route from {machine.state} to shipped: {steps}")
  } else {
    Console.print("no route from {machine.state} to shipped")
  }
}

fn main() {
  var order = Order { cents: 250_000, is_in_stock: false }
  table = Frozen.of(order_table)  // This copies the table, so every order should share it.
  var machine = Machine.new(table, :placed)
  attempt(edit machine, :ship, order)
  attempt(edit machine, :pay, order)
  attempt(edit machine, :approve, order)
  attempt(edit machine, :ship, order)
  plan_shipping(machine, order)
  order.is_in_stock = true
  plan_shipping(machine, order)
  attempt(edit machine, :ship, order)

  // Shipped and canceled orders are finished, and have no rows. Those states are still listed, or
  // the rows that lead to them would be reported.
  audit = order_table.audit(Status.all, Action.all)
  Console.print("no row: {audit.unhandled}")
  Console.print("only guarded rows: {audit.guarded_only}")
  Console.print("unlisted rows: {audit.unlisted}")
  Console.print("hidden rows: {audit.hidden}")

  // Every order can finish whatever the guards say, but only because it can be canceled.
  finishing = order_table.survey(Status.all, starts: [:placed], finals: [:shipped, :canceled])
  Console.print("to finish: {finishing}")
  shipping = order_table.survey(Status.all, starts: [:placed], finals: [:shipped])
  Console.print("to ship: {shipping}")
}
