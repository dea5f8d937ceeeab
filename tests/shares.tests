// A share gives each column an uncertainty from its mean.
import ../src/samples { are_within, is_within }
import ./helpers { leveled_with_share, levels }

test "a column's uncertainty is the share times its mean, on any scale" {
  scale = each(1.0, 1e200, 1e-200)
  found = leveled_with_share([[10.0 * scale, 20.0 * scale], [10.0 * scale, 40.0 * scale]], 0.5)
  expect are_within(found.column_uncertainties, [5.0 * scale, 15.0 * scale], 1e-3)
  expect are_within(levels(found.factors), [11.0 * scale, 13.0 * scale], 1e-3)
  expect is_within(found.factors.parts[0].size, 48.0 * scale, 1e-4)
  expect are_within(found.quality.residuals[0], [-0.2, 0.6], 1e-3)
  expect are_within(found.quality.residuals[1], [-0.6, 1.8], 1e-3)
  expect found.quality.outliers.is_empty()
}

test "a column with no measured cell has no uncertainty" {
  found = leveled_with_share([[10.0, none, 20.0], [none, none, none], [10.0, none, 40.0]], 0.5)
  expect found.column_uncertainties == [5.0, none, 15.0]
  expect are_within(levels(found.factors), [11.0, 0.0, 13.0], 1e-3)
    and is_within(found.factors.parts[0].size, 72.0, 1e-4)
}

test "a zero counts in its column's mean" {
  found = leveled_with_share([[0.0, 30.0], [20.0, 30.0]], 0.5)
  expect found.column_uncertainties == [5.0, 15.0]
    and are_within(levels(found.factors), [3.0, 21.0], 1e-3)
}

test "a column of zeros takes the smallest of the other uncertainties" {
  found = leveled_with_share([[10.0, 0.0, 20.0], [10.0, 0.0, 40.0]], 0.5)
  expect found.column_uncertainties == [5.0, 5.0, 15.0]
  expect are_within(levels(found.factors), [5.789, 6.842], 1e-3)
}

test "a table of zeros has uncertainties of 1" {
  found = leveled_with_share([[0.0, 0.0], [0.0, 0.0]], 0.5)
  expect found.column_uncertainties == [1.0, 1.0] and levels(found.factors) == [0.0, 0.0]
  expect found.quality.residuals == [[0.0, 0.0], [0.0, 0.0]]
}
