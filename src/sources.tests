import ./model
import ./model_sources { source_of }

test "a series' simplest form has the same bytes in every file" (_seed: u32) {
  series = model.any_series(model.any_layout(model.any_array()))
  simpler = model.Series { ..series, layout: source_of(series).layout }
  expect simpler.file_orders() == series.file_orders()
}
