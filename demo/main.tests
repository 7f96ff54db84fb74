import statetable { Audit, HiddenRow, Survey, UnlistedRow }
import system { FakeStdout }

test "a large order is reviewed, and ships once it's in stock" {
  var stdout = FakeStdout.new()
  _ = with Console = edit stdout { main() }
  expect stdout.out.utf8_lossy().lines() == [
    "ship was refused in state placed: no row applies",
    "pay: now in_review, which permits [approve, cancel]",
    "approve: now paid, which permits [cancel]",
    "ship was refused in state paid: these guards failed: [in_stock]",
    "no route from paid to shipped",
    "route from paid to shipped: [ship → shipped]",
    "ship: now shipped, which permits []",
    "no row: [(placed, approve), (placed, ship), (in_review, pay), (in_review, ship), (paid, pay), (paid, approve), (shipped, pay), (shipped, approve), (shipped, ship), (shipped, cancel), (canceled, pay), (canceled, approve), (canceled, ship), (canceled, cancel)]",
    "only guarded rows: [(paid, ship)]",
    "unlisted rows: []",
    "hidden rows: []",
    "to finish: unreachable: [], stuck: [], depends on guards: []",
    "to ship: unreachable: [], stuck: [canceled], depends on guards: [placed, in_review, paid]",
  ]
}

test "a fallback that's put first is reported for hiding the review of large orders" {
  audit = order_table.audit(Status.all, Action.all)
  expect audit.unhandled.size == 14 and audit.guarded_only == [(:paid, :ship)]
  expect audit.unlisted == [] and audit.hidden == []
  expect "{audit}" == "unhandled: {audit.unhandled}, guarded only: [(paid, ship)]"

  var rows = copy order_table.rows
  rows.swap(0, 1)
  expect Table.new(rows).audit(Status.all, Action.all) == Audit {
    ..audit,
    hidden: [HiddenRow { position: 1, from: :placed, event: :pay, to: :in_review, hidden_by: 0 }],
  }
}

test "final states that are left out are reported like misspelled ones" {
  audit = order_table.audit([:placed, :in_review, :paid], Action.all)
  expect audit == Audit {
    unhandled: [
      (:placed, :approve),
      (:placed, :ship),
      (:in_review, :pay),
      (:in_review, :ship),
      (:paid, :pay),
      (:paid, :approve),
    ],
    guarded_only: [(:paid, :ship)],
    unlisted: [
      UnlistedRow {
        position: 2,
        from: :placed,
        event: :cancel,
        to: :canceled,
        is_to_unlisted: true,
      },
      UnlistedRow {
        position: 4,
        from: :in_review,
        event: :cancel,
        to: :canceled,
        is_to_unlisted: true,
      },
      UnlistedRow { position: 5, from: :paid, event: :ship, to: :shipped, is_to_unlisted: true },
      UnlistedRow { position: 6, from: :paid, event: :cancel, to: :canceled, is_to_unlisted: true },
    ],
  }
}

// Asks the table and a machine for a placed order's route, and returns it as it prints.
fn route_from_placed(targets: [Status], order: Order) -> Text {
  route = order_table.route(:placed, targets, check => order.passes(check))
  machine = Machine.new(Frozen.of(order_table), :placed)
  expect machine.route(targets, check => order.passes(check)) == route
  expect machine.state == :placed
  if route is some(steps) { "{steps}" } else { "no route" }
}

test "an order's route depends on its size and its stock" {
  expect route_from_placed([:shipped], Order { cents: 250_000, is_in_stock: true })
    == "[pay → in_review, approve → paid, ship → shipped]"
  expect route_from_placed([:shipped], Order { cents: 500, is_in_stock: true })
    == "[pay → paid, ship → shipped]"

  sold_out = Order { cents: 500, is_in_stock: false }
  expect route_from_placed([:shipped], sold_out) == "no route"
  expect route_from_placed([:shipped, :canceled], sold_out) == "[cancel → canceled]"
  expect route_from_placed([:placed], sold_out) == "[]"
  expect route_from_placed([], sold_out) == "no route"
}

test "every order can finish, but shipping one depends on its stock" {
  expect order_table.survey(Status.all, [:placed], [:shipped, :canceled])
    == Survey<Status> { unreachable: [], stuck: [], depends_on_guards: [] }
  expect order_table.survey(Status.all, [:placed], [:shipped]) == Survey<Status> {
    unreachable: [],
    stuck: [:canceled],
    depends_on_guards: [:placed, :in_review, :paid],
  }
}

test "a fallback that's put first makes the review of large orders unreachable" {
  var rows = copy order_table.rows
  rows.swap(0, 1)
  expect Table.new(rows).survey(Status.all, [:placed], [:shipped, :canceled])
    == Survey<Status> { unreachable: [:in_review], stuck: [], depends_on_guards: [] }
}

test "a survey finds a circle with no way out, and a state that nothing leads to" {
  var rows = order_table.rows.map(row => Row<Text, Text, Check> {
    from: row.from.name,
    event: row.event.name,
    guard: row.guard,
    to: row.to.name,
  })

  rows.push(Row { from: "paid", event: "hold", to: "on_hold" })
  rows.push(Row { from: "on_hold", event: "query", to: "disputed" })
  rows.push(Row { from: "disputed", event: "reply", to: "on_hold" })
  rows.push(Row { from: "refunded", event: "cancel", to: "canceled" })
  table = Table.new(rows)

  var states: List<Text> = ["placed", "in_review", "paid", "shipped", "canceled"]
  expect table.survey(states, ["placed"], ["shipped", "canceled"])
    == Survey<Text> { unreachable: [], stuck: ["on_hold", "disputed"], depends_on_guards: [] }

  states.append(["refunded", "disputed", "on_hold"])
  expect table.survey(states, ["placed"], ["shipped", "canceled"]) == Survey<Text> {
    unreachable: ["refunded"],
    stuck: ["disputed", "on_hold"],
    depends_on_guards: [],
  }
}
