// Accounts for the difference between a document's old figures and its corrected ones.
import ./books { Taxed }
import ./document { Column, Document, Figures, add_up, cents }
import ./legacy { Priced }

// The steps of pricing, in the order that they're handed from the older routine to the new one.
pub type Step =
  | discount(Int)  // by its index in the invoice
  | part_returned  // how much of a line a credit note is for
  | adding_up
  | tax  // rounded by line
  | tax_by_rate

// The figures once `step` and all before it are done the new way, and the rest the old way.
pub data Stage { step: Step, priced: Priced }

pub data Move { step: Step, change: Figures }

// How one row's figures, or the totals, got from `start` to `end`.
pub type Trail {
  pub readonly start: Figures,
  pub readonly moves: List<Move>,
  pub readonly end: Figures,
}
  // The moves account for every penny, and only steps that moved one are listed.
  claim every column: Column {
    cents(@start, column) + @moves.sum(move => cents(move.change, column)) == cents(@end, column)
  }
  claim every move in @moves { move.change != Figures {} }

fn Trail.new(start: Figures) -> Trail { Trail { start, moves: [], end: start } }

spec fn Trail.lists(self, step: Step) -> Bool { @moves.any(move => move.step == step) }

fn Trail.move_to(edit self, step: Step, figures: Figures) {
  claim @start == old @start and @end == figures
  claim every other: Step {
    if @lists(other) { other == step or (old self).lists(other) }
  }

  if figures == @end { return }
  @moves.push(Move { step, change: figures.minus(@end) })
  @end = figures
}

pub fn Trail.change_at(self, step: Step) -> Figures {
  @moves.first_where(move => move.step == step)?.change else Figures {}
}

pub data Account { rows: List<Trail>, totals: Trail }

pub spec fn starts_at(account: Account, original: Priced) -> Bool {
  account.totals.start == original.totals
    and account.rows.size == original.rows.size
    and every index, trail in account.rows { trail.start == original.rows[index] }
}

pub spec fn ends_at(account: Account, document: Document) -> Bool {
  account.totals.end == document.totals
    and account.rows.size == document.rows.size
    and every index, trail in account.rows { trail.end == document.rows[index].figures }
}

pub spec fn Account.lists(self, step: Step) -> Bool {
  @totals.lists(step) or @rows.any(trail => trail.lists(step))
}

fn Account.move_to(edit self, step: Step, priced: Priced) {
  require priced.rows.size == @rows.size

  claim @rows.size == old @rows.size
  claim @totals.start == old @totals.start and @totals.end == priced.totals
  claim every index, trail in @rows {
    trail.start == (old @rows)[index].start and trail.end == priced.rows[index]
  }

  claim every other: Step {
    if @lists(other) { other == step or (old self).lists(other) }
  }

  for index, figures in priced.rows { @rows[index].move_to(step, figures) }
  @totals.move_to(step, priced.totals)
}

// Gives each step the pennies by which its stage differs from the one before. `stages` are those
// that need the older routine. After them, the totals and then the tax are done the new way,
// which leads to the by-line figures. The last step goes from those to the ones that are printed.
pub fn Account.new(original: Priced, stages: [Stage], taxed: Taxed) -> Account {
  require original.rows.size == taxed.document.rows.size

  claim starts_at(result, original) and ends_at(result, taxed.document)
  claim every index: Int {
    if result.lists(:discount(index)) { stages.any(stage => stage.step == :discount(index)) }
  }

  var account = Account {
    rows: original.rows.map(row => Trail(row)),
    totals: Trail(original.totals),
  }

  for stage in stages { account.move_to(stage.step, stage.priced) }

  // This comes before tax, so that a penny that tax moves on a line is also tax's in the totals.
  account.totals.move_to(:adding_up, add_up(account.rows.map(trail => trail.end)))

  account.move_to(:tax, figures_on(taxed.by_line))
  account.move_to(:tax_by_rate, figures_on(taxed.document))
  account
}

fn figures_on(document: Document) -> Priced {
  Priced { rows: document.rows.map(row => row.figures), totals: document.totals }
}
