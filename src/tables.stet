// The safety officer's work and rest tables.
import json { Json }
import ./units { Wbgt }

// From the lightest to the heaviest, which is also the order of a table's columns.
pub type Workload = light | moderate | heavy | very_heavy

// How many minutes of each hour a crew may work.
pub type Allowance = Int where 0 <= it <= 60

type Columns = [Allowance; 4]
  where it[0] >= it[1] >= it[2] >= it[3], "can't allow more minutes for heavier work"

// A row applies to heat that's above the row before, and no more than `up_to_wbgt`.
data Row { up_to_wbgt: Wbgt, accustomed: Columns, newcomers: Columns }
  where allows_no_more(newcomers, accustomed), "can't allow newcomers more than others"

type Rows = List<Row>
  where is_in_order(it), "must go from cool to hot, and never allow more minutes when it's hotter"

fn allows_no_more(these: Columns, those: Columns) -> Bool {
  these[0] <= those[0] and these[1] <= those[1] and these[2] <= those[2] and these[3] <= those[3]
}

fn is_in_order(rows: [Row]) -> Bool {
  every hot in 0..rows.size {
    every cool in 0..hot {
      rows[cool].up_to_wbgt < rows[hot].up_to_wbgt
        and allows_no_more(rows[hot].accustomed, rows[cool].accustomed)
        and allows_no_more(rows[hot].newcomers, rows[cool].newcomers)
    }
  }
}

pub data Fallback {
  wbgt: Wbgt,  // A failed sensor counts as at least this hot.
  max_age_minutes: Size,  // A sensor has failed if its last reading is older than this.
  coolest_credible_wbgt: Wbgt,  // A reading below this is a fault.
  hottest_credible_wbgt: Wbgt? = none,  // So is one above this.
}
  where wbgt >= coolest_credible_wbgt,
    "must have fallback.wbgt no lower than fallback.coolest_credible_wbgt",
    (hottest_credible_wbgt else wbgt) >= wbgt,
    "must have fallback.hottest_credible_wbgt no lower than fallback.wbgt"

pub type Tables { days_to_acclimatize: Size, rows: Rows, pub readonly fallback: Fallback }
  where rows.is_empty() or fallback.wbgt > rows[0].up_to_wbgt,
    "must have fallback.wbgt above the first row's up_to_wbgt",
    is_above_every_row(fallback.hottest_credible_wbgt, rows),
    "must have fallback.hottest_credible_wbgt above every row's up_to_wbgt"

fn is_above_every_row(limit: Wbgt?, rows: [Row]) -> Bool {
  wbgt = limit else return true
  rows.all(row => wbgt > row.up_to_wbgt)
}

pub Tables is Json

// What a crew's allowance depends on. `days_in_heat` is for its least accustomed worker.
pub data Conditions { wbgt: Wbgt, workload: Workload, days_in_heat: Size }

// The cell that the safety officer would read off a row.
spec fn Row.cell(self, workload: Workload, is_newcomer: Bool) -> Allowance {
  columns = if is_newcomer { @newcomers } else { @accustomed }
  match workload {
    :light => columns[0]
    :moderate => columns[1]
    :heavy => columns[2]
    :very_heavy => columns[3]
  }
}

pub fn Tables.allowance(self, conditions: Conditions) -> Allowance {
  // It comes from the row whose band of heat the crew is in.
  claim every i, row in @rows {
    if conditions.wbgt <= row.up_to_wbgt and (i == 0 or conditions.wbgt > @rows[i - 1].up_to_wbgt) {
      result == row.cell(conditions.workload, conditions.days_in_heat < @days_to_acclimatize)
    }
  }

  // Nobody may work in heat that's above the last row.
  claim if every row in @rows { conditions.wbgt > row.up_to_wbgt } { result == 0 }

  for row in @rows {
    if conditions.wbgt <= row.up_to_wbgt {
      is_accustomed = conditions.days_in_heat >= @days_to_acclimatize
      columns = if is_accustomed { row.accustomed } else { row.newcomers }
      return columns[Int(conditions.workload)]
    }
  }

  0
}

pub spec fn Conditions.is_no_easier_than(self, other: Conditions) -> Bool {
  @wbgt >= other.wbgt
    and Int(@workload) >= Int(other.workload)
    and @days_in_heat <= other.days_in_heat
}

pub proof fn harder_is_allowed_no_more(tables: Tables, easier: Conditions, harder: Conditions) {
  require harder.is_no_easier_than(easier)

  claim tables.allowance(harder) <= tables.allowance(easier)

  // If the harder conditions have a row, the easier ones have the same row or a cooler one.
  hot = tables.rows.find_where(row => harder.wbgt <= row.up_to_wbgt) else return
  cool = tables.rows.find_where(row => easier.wbgt <= row.up_to_wbgt) else return
  prove cool <= hot
  prove tables.allowance(harder)
    == tables.rows[hot].cell(harder.workload, harder.days_in_heat < tables.days_to_acclimatize)

  // The easier conditions get their own row's cell too, which is no smaller.
  prove tables.allowance(easier)
    == tables.rows[cool].cell(easier.workload, easier.days_in_heat < tables.days_to_acclimatize)
}

// This holds for any tables that the server accepts.
pub proof fn the_fallback_is_cautious(tables: Tables, measured: Conditions) {
  spec failed = Conditions { ..measured, wbgt: tables.fallback.wbgt }

  // A failed sensor counts as hotter than any reading in the coolest row.
  claim if tables.rows.first() is some(coolest) and measured.wbgt <= coolest.up_to_wbgt {
    failed.wbgt > measured.wbgt
  }

  // Taking a reading for a fault never gives a crew more minutes than believing it would.
  claim if measured.wbgt < tables.fallback.coolest_credible_wbgt {
    tables.allowance(failed) <= tables.allowance(measured)
  }

  if measured.wbgt <= failed.wbgt { harder_is_allowed_no_more(tables, measured, failed) }
}

// A reading that's too hot to believe counts as the limit, so it never lets a crew work.
pub proof fn the_limit_allows_no_work(tables: Tables, conditions: Conditions) {
  require tables.fallback.hottest_credible_wbgt is some(limit) and conditions.wbgt >= limit

  claim tables.allowance(conditions) == 0 and conditions.wbgt >= tables.fallback.wbgt
}
