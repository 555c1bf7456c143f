// Compares what each query says with what the model does.
import ../../share/linen { Amount, Linen }
import ../../share/load { Load }
import ../../share/status { Status }
import ../board
import ../deliveries
import ../holds
import ../ready
import ../recalls { Recall }
import ../rewashing
import ../shifts
import ../state { State }
import ../tracing
import ./laundry { Model, ModelLoad, ModelSending, Replay, customers, forever, moment }

pub fn expect_agreement(db: State, model: Model) {
  run = model.replay()
  expect board.compartments(db).map(load => load?.number) == run.slots

  held = model.loads.filter(load => model.status(run, load) == :held)
  expect holds.held(db).map(Shown.of) == show(model, run, held)

  waiting = model.loads.filter(load => model.status(run, load) == :to_rewash)
  expect rewashing.waiting(db).map(Shown.of) == show(model, run, waiting).sorted_by(it => it.number)

  expect_same_shifts(db, model, run)
  expect_same_faults(db, model, run)
  expect_same_shelf(db, model, run)
  expect_same_deliveries(db, model, run)
}

// What a screen says about a load.
data Shown {
  number: Int,
  at: Moment,
  linen: Linen?,
  rewash_of: Int?,
  compartment: Int?,
  away_on: Int?,
  status: Status,
  touched_by: List<Int>,
}

fn Shown.of(load: Load) -> Shown {
  Shown {
    number: load.number,
    at: load.at,
    linen: load.linen,
    rewash_of: load.rewash_of,
    compartment: load.compartment.map(it => Int(it)),
    away_on: load.away_on,
    status: load.status,
    touched_by: load.causes.map(cause => cause.fault),
  }
}

// In the order that they went in.
fn show(model: Model, run: Replay, chosen: [ModelLoad]) -> List<Shown> {
  chosen.sorted_by(load => load.at).map(load => Shown {
    number: load.number,
    at: moment(load.at),
    linen: load.lot.map(lot => model.linen(lot)),
    rewash_of: load.repeats,
    compartment: run.slots.find(some(load.number)).map(slot => slot + 1),
    away_on: model.away_on(load.number),
    status: model.status(run, load),
    touched_by: if load.lot is none {
      []
    } else {
      model.faults_met(run, load.number).map(id => id + 1)
    },
  })
}

fn expect_same_shifts(db: State, model: Model, run: Replay) {
  expect shifts.current(db)?.heading.number == model.shifts.size
  for i, start in model.shifts {
    log = shifts.one(db, i + 1)
    its_loads = model.loads.filter(load => model.shift_of(load) == i + 1)
    first_washes = its_loads.filter(load => load.lot == load.number and not load.is_struck)
    expect log.heading.during.start == moment(start)
    expect log.loads.map(logged => Shown.of(logged.load)) == show(model, run, its_loads)
    expect log.tallies == model.tallies(run, first_washes.map(load => load.number))

    end = model.shifts.get(i + 1) else forever
    for id, report in model.faults {
      is_in_log = report.is_in_shift(start, end) or (i == 0 and report.recorded < start)
      expect log.faults.any(logged => logged.number == id + 1) == is_in_log
    }
  }
}

fn expect_same_faults(db: State, model: Model, run: Replay) {
  listed = tracing.faults(db, none).faults
  expect listed.size == min(model.faults.size, 50)
  for traced in listed {
    file = tracing.fault_file(db, traced.number)
    met = model.loads.filter(
      load => load.lot is not none and run.met.has((load.number, traced.number - 1))
    )
    tallies = model.tallies(run, met.filter_map(load => load.lot))
    expect file.loads.map(Shown.of) == show(model, run, met)
    expect file.tallies == tallies
    expect_same_recalls(
      file.recalls,
      model.to_recall(run).filter(it => met.any(load => load.number == it.load)),
    )
    expect traced.reach.loads == met.size
    expect traced.reach.away == met.count(load => model.away_on(load.number) is not none)
    expect traced.reach.held == met.count(load => model.status(run, load) == :held)
    expect traced.reach.customers.sorted() == tallies.map(sum => sum.customer)
  }

  ongoing = tracing.ongoing(db).map(traced => traced.number)
  for id, report in model.faults {
    expect ongoing.has(id + 1) == (report.struck_at is none and report.end_saved == forever)
  }
}

fn amount_of(some_linen: [Linen]) -> Amount {
  var sum = Amount {}
  for linen in some_linen {
    sum = Amount { loads: sum.loads + 1, weight: sum.weight + linen.weight }
  }

  sum
}

fn expect_same_shelf(db: State, model: Model, run: Replay) {
  loads = show(model, run, model.loads.filter(load => model.is_ready(run, load))).reversed()
  shelf = ready.shelf(db, "", 1, 1000)
  expect shelf.loads.map(it => (it.number, it.at, some(it.linen)))
    == loads.map(it => (it.number, it.at, it.linen))
  expect shelf.stocks.map(stock => stock.customer)
    == customers
      .filter(name => loads.any(load => load.linen?.customer == name))
      .map(name => Text(name))
  for stock in shelf.stocks {
    theirs = loads.filter(load => load.linen?.customer == stock.customer)
    expect stock.amount == amount_of(theirs.filter_map(load => load.linen))
    expect ready.shelf(db, stock.id, 1, 1000).loads.map(it => it.number)
      == theirs.map(it => it.number)
  }
}

fn expect_same_recalls(found: [Recall], expected: [ModelSending]) {
  expect found.map(it => (it.load.number, it.delivery, it.at, it.customer, it.sent))
    == expected.map(it => (it.load, it.delivery, moment(it.at), Text(it.linen.customer), it.linen))
}

fn expect_same_deliveries(db: State, model: Model, run: Replay) {
  expect_same_recalls(recalls.all(db), model.to_recall(run))
  expect recalls.amount(db) == amount_of(model.to_recall(run).map(it => it.linen))

  count = model.sent.last()?.delivery else 0
  expect deliveries.list(db, none).dockets.map(it => it.number)
    == List.filled_by(min(count, 25), i => count - i)
  for number in 1..=count {
    (file, lines) = (deliveries.open(db, number), model.sent.filter(it => it.delivery == number))
    expect file.docket.customer == lines[0].linen.customer
    expect file.docket.signed.at == moment(lines[0].at)
    expect file.docket.amount == amount_of(lines.map(it => it.linen))
    expect file.loads.map(it => (it.sent, it.return_made is not none, Shown.of(it.load)))
      == lines.map(it => (it.linen, it.is_back, show(model, run, [model.loads[it.load - 1]])[0]))
  }
}
