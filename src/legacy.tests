import ./samples { invoice_of, line }

test "rates come from the older module, exactly" {
  lines = ["standard", "reduced", "exempt"].map(category => line(1, category: category))
  expect tax_rates(Invoice { ..invoice_of(lines), country: "CH" })
    == [:percent(8.1), :percent(2.6), :exempt]
}

test "a category that the older module doesn't know is refused" {
  expect tax_rates(invoice_of([line(1), line(1, category: "toys")])) fails NoRate {
    line: 2,
    reason: "GB has no tax category toys",
  }
}

test "a rate that can't be used exactly is refused" {
  Legacy.tax_rate.answer_next(each(0.1234567, -0.2, 1.5, 1e300, F64.infinity()))
  expect tax_rates(invoice_of([line(1)])) fails NoRate { line: 1, .. }
}
