// Works out the tax on an amount in whole cents.
import ./money { Amount, Percent, fraction, hundred_percent, is_rounded }

// Neither an exempt line nor one at 0% bears tax, but an invoice shows them apart.
pub type Rate = exempt | percent(Percent)

pub fn Rate.text(self) -> Text {
  match self {
    :exempt => "exempt"
    :percent(percent) => money.percent_text(percent)
  }
}

// Whether tax is rounded on each line, or once for each group of lines that share a rate.
pub type Rounding = line | rate

pub spec fn is_tax_on(tax: Amount, amount: Amount, rate: Rate, includes_tax: Bool) -> Bool {
  match rate {
    :exempt => tax == 0
    :percent(percent) => is_rounded(
      tax,
      amount.units * percent.units,
      if includes_tax { 1_000_000 + percent.units } else { 1_000_000 },
    )
  }
}

// Returns the tax that's inside the amount if `includes_tax`, or else the tax to add to it.
pub fn tax_on(amount: Amount, rate: Rate, includes_tax: Bool) -> Amount {
  claim is_tax_on(result, amount, rate, includes_tax)
  claim result <= amount

  :percent(percent) = rate else return 0
  fraction(amount, percent.units, divisor(percent, includes_tax))
}

// What an amount stands for, in a Percent's units. With 20% included, that's 120%.
pub fn divisor(percent: Percent, includes_tax: Bool) -> Int {
  if includes_tax { hundred_percent + percent.units } else { hundred_percent }
}

// A cent more never lowers the tax, or raises it by more than a cent.
pub proof fn tax_grows_slowly(small: Amount, large: Amount, rate: Rate, includes_tax: Bool) {
  require small <= large

  claim 0 <= tax_on(large, rate, includes_tax) - tax_on(small, rate, includes_tax) <= large - small
}

expect tax_on(10, :percent(20), includes_tax: false) == 2
expect tax_on(10, :percent(20), includes_tax: true) == 1.67
expect tax_on(2.5, :percent(5), includes_tax: false) == 0.13
expect tax_on(10, :exempt, includes_tax: true) == 0
expect Rate.percent(5.5).text() == "5.5%" and Rate.percent(20).text() == "20%"
expect Rate.percent(0).text() == "0%"
